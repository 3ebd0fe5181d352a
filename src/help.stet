// What the server tells a player about the game.
import ./protocol { Verb }

pub const welcome = """
  THE SCRIBBLING NEEDLES
  The island is restless, and nobody knows where its faults run.
  New here? Type: join NAME     Been before? login NAME KEY     Lost? guide
  """

pub const guide = """
  1. PLANT three stations, far apart: plant I5. Bedrock is quiet, and the shore
     is noisy. A station records only the tremors that come after it's planted.
  2. READ your traces when the ground shakes: trace. Each column is a second. A
     small fast wave arrives first, and then a larger slow one. Each begins with
     a jump and fades away. A spike that doesn't fade is only a knock.
  3. PICK the seconds in which they begin: pick 1 I5 12 27. The gap is 2 seconds
     for each square of distance, so a gap of 15 means 7.5 squares away. You may
     add a tolerance, from 1 to 5 seconds, for how far off your gap could be.
     It's 2 if you leave it out.
  4. PUBLISH your picks: publish 1. A tremor closes when four newer ones have
     come, or the season ends. A reading that fits the source then earns 6
     points less its tolerance, and one that misses costs 3.
  5. POOL them: map 1. Each reading is a ring, and the source is where they
     cross. If they conflict, choose some: map 1 only 2 3, map 1 without bob, or
     map 1 agreed, which takes the largest group that agrees. A tie is a
     conflict too.
  6. PREDICT the two buried faults: survey, and then predict F8 L9 P13. When the
     season's 20 tremors are over, a square on a fault earns 10, one beside a
     fault earns 3, and any other costs 4. Then the faults move.
     To undo a prediction, name its squares, and you rub out the line through
     them: erase F8 L9. To trim just one end: erase F8. Or start over: erase all
  BEWARE of quarry blasts, whose fast wave is the larger. They earn points, but
     say nothing of the faults. The survey sets aside as a blast any pinned
     tremor whose area has a quarry in it, but never a second part, such as 7b.
     And sometimes a second quake overlaps the first, so there are four arrivals
     to pair up.
  TELL THEM APART by when they began, which your trace shows for each pick. The
     main source is the one that began first, even where its waves come later.
     Every tremor has two parts: 7 is its main source, and 7b is a quake that
     began later, if there was one. Pick, publish and map 7b just as you do 7.
     A reading earns points only if it fits its own part's source.
     Try some now: practice. For a second quake, answer: practice 2b FAST SLOW
  """

pub fn commands() -> Text {
  lines = Verb.all.map(verb => "{verb.usage().pad_end(38)}{verb.purpose}")
  """
    {lines.join("\n")}
    TOL is a tolerance in seconds. A CHOICE is: only 1 3, without bob, or agreed
    A TREMOR has two parts. 7 is its main source, which began first even where its
    waves come later, and 7b is a second quake, if any. A practice N takes b too.
    """
}
