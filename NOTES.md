# Notes

## Open questions
1. **Is a score a count, and so written with a comma?** I've said yes, since the winner's points
   already had one. A place in `scores` and a season's number aren't counts, so they have none.

## Rules that must always hold
1. The public map comes from published readings alone. My private picks and the hidden truth never
   move it.
2. A square is a candidate exactly when it fits every chosen reading within its tolerance, so
   adding a reading to those chosen never enlarges the area.
3. When no square fits, I'm told of a conflict, and the readings that it blames really do
   contradict each other.
4. If my gap is off by no more than my tolerance, my reading never rules out the place that shook.
5. What I publish is final, and nobody else can publish for me. Each of my stations gives at most
   one reading of each part of a tremor, from where it stood at the time.
6. Each reading and each predicted square is scored once, and nothing that the server has confirmed
   is lost in a crash.
7. Nobody is shown the faults before the season ends, or my traces, my prediction or my unpublished
   picks at all.
8. `agreed` never picks between equally large groups: it reports a conflict exactly when there's
   more than one largest group.
9. If `agreed` draws an area both before and after one more reading, the new area has no square that
   the old one lacked.
10. When `agreed` draws an area, the readings that I'm told were left out are exactly those that it
    didn't use.
11. Until a tremor closes, the server betrays whether it had a second quake only through my own
    traces.
12. A part's map comes from that part's published readings alone. Nothing done to one part changes
    the other's picks, readings or map.
13. Each tremor that the survey counts is in exactly one of its lists.
14. A square's digit counts just the tremors in the `Pinned` list whose areas have that square.
15. Time that the server has run brings the next tremor nearer, whatever the restarts, but for the
    loss that README.md allows each stop. Time spent down never does.
16. `survey agreed` tells me of exactly those parts from which it left a reading out.

## Other rules
- Every tremor has two parts, whether or not it had a second quake: `7` for the source that began
  first, and `7b` for a quake that began later. They open, close and are forgotten together, and
  each numbers its readings from 1. With no tremor named, the latest main part is meant.
- Wherever `7b` is allowed, a word of neither form is refused with a reminder of both.
- A trace belongs to the whole tremor, so `trace 7b` is `trace 7`, refusals included, and the trace
  that answers `pick 7b` is headed `Tremor 7`. A second pick is marked `f` and `s` below any `F` and
  `S`, and its line of text follows the main one's, after `7b: `.
- A pick's `Began at` is its fast mark less a quarter of its gap, with the quarter rounded down. It
  may be negative, and is shown to me alone, on the traces of old and new tremors alike.
- `status` has a line for `7b` only if it has a published reading, or I've picked it. Its `Yours:`
  lists just the stations that I've picked for it, published or not, and is left out if there are
  none.
- News of a tremor says whether my stations caught it, or else that I'm not signed in.
- Whoever asks for a map chooses its readings. With no choice given, it's every published reading of
  that part.
- A square at sea can be a candidate, though the faults lie under land.
- A published reading can't be taken back, but a bad one can be left out of a map.
- Distance runs between the centers of squares. A square's gap is rounded to the nearest second, for
  the traces, the maps and the scores alike. A gap that's exactly at a tolerance's limit fits.
- A conflict names a set of readings in which each is needed. It may not be the smallest such set,
  or the only one.
- A group is all the readings of a part that fit some one square. Squares that fit the very same
  readings share one group, however far apart they lie. If no reading fits any square, the one group
  is empty, and its area is the whole grid.
- `agreed` chooses afresh each time, so after a tie, a further reading may settle it either way. One
  `publish` can add three readings, and so pass through a tie to another area.
- A tie has no chart, and its heading counts all the readings. Each largest group has a line with
  its first square in reading order, the size of its area and its readings. The lines come in the
  order of those squares, and stop at five with a count of the rest.
- Only `agreed` ends its map with `Left out:`, and only if it left a reading out. There and on a
  group's line, reading numbers are listed rising, and stop at 50 with a count of the rest.
- A name or number in a choice has to match a reading, or the map is refused. In a survey, a number
  stands for that reading of each part.
- A survey counts a second part as one more tremor, right after its own, if it has any published
  reading, even one that the choice leaves out.
- A survey draws only tremors that are pinned to 12 squares or fewer and aren't taken for blasts,
  and lists the others. `survey agreed` lists a tied tremor as a conflict, and suggests the map of
  the first one.
- A survey takes a pinned main part for a blast exactly when its area, from the chosen readings, has
  a quarry in it. By rule 1, what really shook has no say, even once the tremor has closed. So a
  quake whose area has a quarry is set aside, and a blast that's misread to miss its quarry is
  drawn. A second part is never a blast, so its digit may still cover a `Q`.
- The quarries are at P7, H13 and S15. An area that's only beside one isn't a blast.
- `Blasts, so not drawn:` lists them rising, between `Pinned` and `Too vague to draw`, and is left
  out if there are none.
- `survey agreed` ends with `Readings were left out of:` if any part that it counts has an `agreed`
  map that ends with `Left out:`, which a tie's doesn't. It names them all in the survey's order,
  and suggests the first one's map. They stay in their lists, and no digit changes. No other choice
  has this line.
- Stations are public, stand on land, and stay from one season to the next. Different observers may
  share a square, and then see the same trace.
- An overlapping quake's waves may come before the main ones, and its slow wave may, rarely, come
  after the paper has run out.
- A blast one square away may show a single jump, since its fast wave hides the slow one.
- A tremor's traces and unpublished picks go when it closes. Its readings and its map stay for 40
  tremors. A season ends as the next one's first tremor comes.
- A reading is sound only if it fits its own part's source. A miss is shown as `no second quake` if
  it's of a second part and none happened, or else as `wrong part` if it fits the other part's
  source, or else as `missed`. Its judgment is public once the tremor closes, and maps take no
  notice of it. Each part that I published for gets its own line of news, the main part first.
- In a tremor that was saved before there were parts, a main reading is sound if it fits either
  source, whenever it was published. Readings of its second part are judged like any others.
- `practice 2 FAST SLOW` measures my gap against the main source, and `practice 2b FAST SLOW`
  against the second quake, or ends by saying that there was none. Both mark the main source's
  waves.
- A prediction covers at most 40 squares, all on land, and a line that would break that is refused
  whole. A square that touches a fault at a corner is beside it.
- `erase` undoes `predict`, so it rubs out the whole line through the squares that I name.
- A prediction needs no readings, and a blind one may earn a few points.
- Scores can go below zero. The highest above zero wins the season, and equal scores share it.
- Each wait between tremors is within a third of the pace, in time that the server has run. Its
  share of the pace is drawn once, and a restart keeps it, even at a new pace.
- A tremor that's overdue comes as the server starts, and one that couldn't be saved comes soon
  after saving works again. Either way, the next wait begins from nothing.
- Counts have a comma between their thousands. Numbers that I may type back, such as a reading's, a
  tremor's or a drill's, never do.
- A name has 2 to 16 letters, digits or `_`, begins with a letter, and is never freed. A lost key
  can't be replaced. Keys travel unencrypted.
- There's room for 2,000 observers, and an address may try to join 30 times an hour. Once there are
  1,000, only an address that has taken fewer than 30 names may join, so each address's count is
  saved. Players behind one proxy count as one address.
- If the server can't tell whether a join was saved, it sends the key with that refusal. A name is
  lost only if the server or the connection dies between saving it and sending the key.
- The connection is closed after a wrong key, a first line that isn't a command, a line of over
  1,024 bytes or one that takes two minutes to arrive, or an hour without input. Empty lines are
  ignored.
