# Notes

## Open questions
- **Who chooses the "chosen" readings?** We take it to be whoever asks for a map. With no choice
  given, it's every published reading of that tremor.
- **Can a square at sea be a candidate?** Yes. The spec says "exactly when it fits", so the map
  doesn't use its knowledge that the faults lie under land.
- **Can a published reading be taken back?** We say no, since that would enlarge the area. A bad
  one can be left out of a map.

## Rules that must always hold
1. The public map comes from published readings alone. My private picks and the hidden truth never
   move it.
2. A square is a candidate exactly when it fits every chosen reading within its tolerance, so
   adding a reading never enlarges the area.
3. When no square fits, I'm told of a conflict, and the readings that it blames really do
   contradict each other.
4. If I mark both arrivals correctly, my reading never rules out the place that shook.
5. What I publish is final, and nobody else can publish for me. Each of my stations gives at most
   one reading of a tremor, from where it stood at the time.
6. Each reading and each predicted square is scored once, and nothing that the server has confirmed
   is lost in a crash.
7. Nobody sees the faults before the season ends, or my traces, picks and prediction at all.
