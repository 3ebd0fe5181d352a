# Notes

## Rules that must always hold
1. A part's map comes from that part's published readings alone. My private picks and the hidden
   truth never move a map or the survey, and nothing done to one part changes the other's picks,
   readings or map.
2. A square is a candidate exactly when it fits every chosen reading within its tolerance, so
   adding a reading to those chosen never enlarges the area.
3. When no square fits, I'm told of a conflict, and the readings that it blames really do
   contradict each other.
4. If my gap is off by no more than my tolerance, my reading never rules out the place that shook.
5. What I publish is final, and nobody else can publish for me. Each of my stations gives at most
   one reading of each part of a tremor, from where it stood at the time.
6. Each reading and each predicted square is scored once, and nothing that the server has confirmed
   is lost in a crash.
7. Nobody is shown the faults before the season ends, or my traces, my prediction or my unpublished
   picks at all. Until a tremor closes, only my own traces betray whether it had a second quake.
8. `agreed` reports a conflict exactly when there's more than one largest group. If it draws an area
   both before and after one more reading, that area gains no square.
9. `agreed` tells me exactly what it left out: on a map that has an area, the readings that it
   didn't use, and in the survey, the parts that have such readings.
10. Each part that the survey counts is in exactly one of its lists, and a square's digit counts
    just the parts in the `Pinned` list whose areas have that square.
11. Time that the server has run brings the next tremor nearer, whatever the restarts, but for the
    loss that README.md allows each stop. Time spent down never does.

## Other rules

### Tremors
- A wait between tremors is drawn once, as a share of the pace, and a restart keeps that share. A
  tremor that couldn't be saved comes soon after saving works again. However late a tremor is, the
  next wait begins from nothing.
- A season ends as the next one's first tremor comes.
- A tremor's two parts open, close and are forgotten together. Its traces and unpublished picks go
  when it closes, and its readings and maps stay for 40 tremors.
- With no tremor named, the latest main part is meant. Wherever `7b` is allowed, a word of neither
  form is refused with a reminder of both.
- News of a tremor says whether my stations caught it, or else that I'm not signed in.
- `status` has a line for `7b` only if it has a published reading, or I've picked it. Its `Yours:`
  lists just the stations that I've picked for it, and is left out if there are none.

### Stations and traces
- Stations are public, stand on land, and stay from one season to the next. Different observers may
  share a square, and then see the same trace.
- A trace belongs to the whole tremor, so `trace 7b` is `trace 7`, refusals included, and the trace
  that answers `pick 7b` is headed `Tremor 7`. A second pick is marked `f` and `s` below any `F` and
  `S`, and its line of text follows the main one's, after `7b: `.
- A pick's `Began at` is its fast mark less a quarter of its gap, with the quarter rounded down. It
  may be negative, and is shown to me alone.
- A second quake's waves may come before the main ones, and its slow wave may, rarely, come after
  the paper has run out. A blast one square away may show a single jump.
- `practice 2 FAST SLOW` measures my gap against the main source, and `practice 2b FAST SLOW`
  against the second quake, or ends by saying that there was none. Both mark the main waves.

### Maps and the survey
- Distance runs between the centers of squares, and a square's gap is rounded to the nearest second,
  for traces, maps and scores alike. A gap that's exactly at a tolerance's limit fits. A square at
  sea can be a candidate, though the faults lie under land.
- Each part numbers its readings from 1, and a map uses them all unless I choose. A name or number
  in a choice has to match a reading, or I'm refused. In a survey, a number stands for that reading
  of each part, and has to match in at least one.
- A conflict names a set of readings in which each is needed. It may not be the smallest such set,
  or the only one.
- For `agreed`, a group is all the readings of a part that fit some one square, and squares that fit
  the very same readings share a group. If no reading fits any square, the one group is empty, and
  its area is the whole grid. It chooses afresh each time, so a further reading may settle a tie
  either way, and one `publish` of several readings may pass through a tie to another area.
- A tie has no chart, and its heading counts all the readings. Each largest group has a line with
  its first square in reading order, the size of its area and its readings. The lines come in the
  order of those squares, and stop at five with a count of the rest.
- Only `agreed` says what it left out, and only if it left something out, which a tie doesn't. A map
  ends with `Left out:`. There and on a group's line, reading numbers rise, and stop at 50 with a
  count of the rest. A survey ends with `Readings were left out of:`, and suggests the first one's
  map.
- A survey counts each of the season's tremors, and right after it its second part if that has any
  published reading, even one that the choice leaves out. Its lists keep that order. A part with no
  square or with a tie is a `CONFLICT`, and `survey agreed` suggests the first one's map. One with
  over 12 squares is `Too vague to draw`. The rest are `Pinned` and drawn, apart from blasts.
- A blast, to the survey, is a main part of 12 squares or fewer whose area has a quarry in it: P7,
  H13 or S15. So a quake may be set aside, a misread blast may be drawn, and a second part's digit
  may cover a `Q`. `Blasts, so not drawn:` follows `Pinned`, and is left out if there are none.

### Points
- A reading that doesn't fit its own part's source is shown as `no second quake` if it's of a second
  part and none happened, or else as `wrong part` if it fits the other part's source, or else as
  `missed`. Each part that I published for gets its own line of news, the main part first.
- In a tremor that was saved before there were parts, a main reading is sound if it fits either
  source, whenever it was published.
- A prediction covers at most 40 squares, all on land, and a line that would break that is refused
  whole. A line that I erase may cross the sea. A square that touches a fault at a corner is beside
  it.
- A prediction needs no readings. Luck can bring a blind one well over a hundred points, or lose it
  as much.
- Scores can go below zero. The highest above zero wins the season, and equal scores share it, as
  they share a place in `scores`.
- Counts and scores have a comma between their thousands. A place in `scores` and a season's number
  have none, and nor does a number that I may type back, such as a reading's or a tremor's.

### Names and connections
- A name has 2 to 16 letters, digits or `_`, begins with a letter, and is never freed. A lost key
  can't be replaced.
- There's room for 2,000 observers, and an address may try to join 30 times an hour. Once there are
  1,000, only an address that has taken fewer than 30 names may join, so each address's count is
  saved. Players behind one proxy count as one address.
- If the server can't tell whether a join was saved, it sends the key with that refusal. A name is
  lost only if the server or the connection dies between saving it and sending the key.
- The connection is closed after a wrong key, a first line that isn't a command, a line of over
  1,024 bytes or one that takes two minutes to arrive, or an hour without input. Empty lines are
  ignored.
