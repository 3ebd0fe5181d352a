// Helpers that read a drawn trace as a player does. They share no code with the server.
import ./geology { Source }
import ./island { Square }

const stacked_papers = 48

// In half lines. On average, noise stays under 1, and the faintest main wave is over 2.
const least_jump = 1.5

// How much ink stands in each second, in half lines, going by the ruler under the trace.
fn ink_by_second(paper: [Str]) -> List<Int> {
  (tens, units) = (paper[11], paper[12])
  var ink = List.filled(76, 0), decade = 0
  for column in 2..units.size {
    decade = tens.get(column)?.to_digit(10) else decade
    second = 10 * decade + (units[column].to_digit(10) else panic("the ruler has a gap"))
    for at, line in paper[..11] {
      if at != 5 { ink[second] += half_lines(line.get(column) else ' ') }
    }
  }

  ink
}

table half_lines(symbol: u8) -> Int {
  ' '  => 0
  '|'  => 2
  else => 1
}

// The seconds in which a trace jumps. Noise can hide a jump on any one paper, so this lays many
// over each other, which `paper_with` draws from different noise.
pub fn jumps(paper_with: fn(u64) -> Text) -> List<Int> {
  papers = List.filled_by(stacked_papers, i => ink_by_second(paper_with(u64(i)).lines()))
  List.filled_by(75, i => i + 1).filter(second => {
    rise = papers.sum(ink => ink[second] - ink[second - 1])
    F64(rise) / F64(stacked_papers) > least_jump
  })
}

// When a source's waves reach a station, from the speeds alone.
pub fn true_arrivals(source: Source, station: Square) -> (Int, Int) {
  across = source.square.column - station.column
  down = source.square.row - station.row
  distance = F64(across * across + down * down).sqrt()
  fast = source.start + (distance / 2.0).floor().to_int_clamped(0, 99)
  (fast, fast + (2.0 * distance).round().to_int_clamped(0, 99))
}
