// The wait for the next tremor, which counts only the time that the server has run.
must only panic explicitly

// The average time between tremors.
pub type Pace = Duration where 100ms <= it <= 24h

// A wait's length, in 300ths of the pace. So after a restart at another pace, the new one sets it.
type Stretch = Int where 200 <= it <= 400

// The stretch is saved too. If each restart drew a new one, a short one would soon end the wait.
pub data Wait { stretch: Stretch, elapsed: Duration = 0s }

pub fn fresh() -> Wait { Wait { stretch: 200 + Random.below(201) } }

fn Wait.length(self, pace: Pace) -> Duration { pace * @stretch / 300 }

pub fn Wait.is_over(self, pace: Pace) -> Bool {
  // Whatever pace it was saved at, a wait is within a third of the pace that's now set.
  claim if @elapsed < pace * 2 / 3 { not result }
  claim if @elapsed >= pace * 4 / 3 { result }

  @elapsed >= @length(pace)
}

// How much will have elapsed when it's next time to save. A stop may lose a tenth of the pace, or a
// quarter of a second, and half of that is left for the save itself.
pub fn Wait.next_save(self, pace: Pace) -> Duration {
  claim result <= @elapsed + max(pace / 20, 125ms)
  claim @is_over(pace) or @elapsed < result <= pace * 4 / 3

  routine = @elapsed + max(pace / 10, 250ms) / 2

  // If it's over already, its tremor couldn't be saved, and trying again at once wouldn't help.
  if @is_over(pace) { routine } else { min(routine, @length(pace)) }
}
