# The Scribbling Needles

This is a game of amateur seismology. Its players share an island that trembles every few minutes.
Each of them plants seismographs and reads the traces, and together they work out where each tremor
came from. The aim is to find the two faults that are buried under the island, before the season of
20 tremors ends and the faults move.

It's a TCP server, and any client that sends and shows lines of text can play.

## Running it

    stet build
    tmp/main --listen 127.0.0.1:7000

Then connect from another terminal:

    nc 127.0.0.1 7000

Tremors come about every three minutes. For a faster game, add `--pace 30s`, or any pace from
`100ms` to `24h`. The island is saved in `./data`, or in the folder that `--data` names.

## Playing

Each tremor sends out a fast wave and a slow one, and the gap between them tells you how far away it
was. Try that on a practice trace, which is the same for everyone. Type what follows each `>`. A
line of `...` stands for some that are left out here.

    > practice
    Practice trace 1, from fields
    :
    :                                    .
    :                                   |||
    :                ..                 ||||..
    : ..  .. . |.. ..||||||.... . .. ...||||||||||||.|..|.... ..  .  |.|   .. .  .
    : ---------------||||||||------|----||||||||||||-|-||---|--------|------------
    : ' '' '''' '''' |||||'||''''|'|''''||||||||||'|'''|''' |'''''''''  ''' ''   '
    :                ''                 |||||'''''
    :                                   || '
    :                                    '
    :
    : 0         1         2         3         4         5         6         7
    : 0123456789012345678901234567890123456789012345678901234567890123456789012345
    In which seconds do the two waves begin? Type: practice 1 FAST SLOW
    > practice 1 15 34
    That was a quake.
    ...
    The waves came at 15 and 34, a gap of 19 s.
    Your gap is exact.

Each column is a second, and the gap grows by two seconds for each square of distance. So this quake
was about nine and a half squares away. Three stations that stand far apart can tell you where.

    > join ann
    Welcome, ann. Look at the island, and plant three stations: island, guide, help
    Keep this line, since it's the only way back in:
    ...
    > plant I5
    Your station at I5 stands on quiet bedrock. It will record the next tremor.
    > plant U9
    Your station at U9 stands on fields. It will record the next tremor.
    > plant G17
    Your station at G17 stands on quiet bedrock. It will record the next tremor.

Now wait until you're told that the ground shakes. Real tremors are random, so put the seconds that
you see in place of `FAST` and `SLOW`.

| Type | What it does |
|-|-|
| `trace` | It shows what each of your stations drew. |
| `pick 1 I5 FAST SLOW 1` | It marks tremor 1's waves at I5, in private. The last number is your tolerance, which is how many seconds your gap may be off. |
| `publish 1` | It makes your picks public for good. They're now called readings. |
| `map 1` | It shows the squares that fit everyone's readings, or reports a conflict. |
| `map 1 agreed` | It uses just the largest group of readings that agree, unless there's a tie. |
| `survey` | It lays the season's maps over each other, so that the faults show. It takes `agreed` too. |
| `predict F8 L9 P13` | It draws a line where you think a fault runs. |
| `erase L9 P13` | It rubs out the whole line through those squares. |

Two things confuse matters. One tremor in five is a quarry blast, which says nothing of the faults,
so the survey sets aside the tremors that seem to come from a quarry. And three tremors in ten have
a second quake, so every tremor has two parts: `1` is the source that began first, and `1b` is a
quake that began later. You can pick, publish and map either part.

A tremor closes when four newer ones have come, or the season ends. Each reading then earns points
if it fits its own part's source, and loses some if it doesn't. Predictions are scored when the
season ends. Type `guide` for the points and more advice, and `help` for all the commands. NOTES.md
has the finer rules.

If you write a client of your own, note that each reply ends with an empty line, and a refusal
begins with `! `. News comes between replies, in lines that begin with `* `, and ends the same way.

## Looking after an island

**Spare names can cheat.** Everyone sees how each reading was judged, and that can give a closed
tremor's square away. With enough names publishing at random, someone can find the faults without
reading a trace. The server can't tell one person's names from several people's, so a second name
can also outvote an honest player in `agreed`. Nothing is encrypted, players' keys included.

**Copy or restore the data folder by hand only after a clean stop,** or confirmed changes may be
lost. Ctrl-C or SIGTERM stops the server cleanly.

**A restart keeps most of the wait for the next tremor.** Each wait is within a third of the pace.
The time that the server has run counts toward it, and time spent down doesn't. Each stop or crash
may lose a tenth of the pace from that count, or a quarter of a second if that's more. It can lose
more only while saves are failing, or take over half that long. If you change the pace, the new one
sets the wait, and at most one overdue tremor comes at once.

**An island from an older build still opens,** but that build may refuse it afterwards. If it was
saved without a wait, it begins a fresh one. The earliest builds had narrower rings, which means
that a reading fit fewer squares. So their islands may show judgments that differ from what was
paid, until those tremors are forgotten.

## What's proved, and what's only tested

The compiler proves the statements below for every input. The proofs begin once a command has been
understood and its player is known. They cover only commands that run to their end, and they trust
the library that stores the island.

- **Maps.** A map marks exactly the squares that fit all the readings that you chose. It reports a
  conflict exactly when no square does, or when `agreed` finds a tie for the largest group. The
  readings that a conflict blames do contradict each other. With any choice but `agreed`, more
  readings never enlarge a map. The rest of a map's wording is only tested, and so is that every
  blamed reading is needed.
- **Agreement.** With no tie, `agreed` uses the one largest group, and if that leaves readings out,
  the map ends with a list made from just those. If it has an area both before and after one more
  reading, that area gains no square. That relies on new readings coming last, which is only tested.
- **The survey.** Each tremor that it counts is sorted into exactly one of its lists, by the squares
  that fit. A square's digit counts just the tremors that fit there and are listed as `Pinned`,
  which means narrowed to 12 squares or fewer and not taken for a blast. Which tremors it counts,
  that it uses the choice that you typed, and how its lists are printed are only tested.
- **Picks.** A pick is saved as you gave it. If your two marks are together off by no more than your
  tolerance, it fits the place that shook. Work on one part never changes another's picks or
  readings. That a trace jumps in the right seconds, on average over its noise, is only tested, and
  so is that `publish` posts just the picks that you meant.
- **Readings.** A reading comes from its observer's own pick of an open tremor, and stays as it is
  until that tremor is forgotten. No other player can publish for you, or change your stations or
  picks. That a station gives only one reading of each part is checked on every change, and isn't
  proved.
- **Points.** Your all-time score changes by just what the guide promises, once for each reading and
  each predicted square. A tremor from before there were parts keeps its old rule. The winners are
  exactly those who end the season on the highest score above zero. How a season's score adds up,
  which squares `predict` and `erase` change, and how points are shown are only tested. That the
  main source is the one that began first isn't proved.
- **Time.** A wait brings no tremor while its count is under two thirds of the pace, and exactly one
  when it's saved at four thirds or more. That the count is the time that the server has run, and
  that it lasts through restarts, is only tested. The faults move only between seasons.
- **Secrets.** No reply or news depends on this season's faults, on an open tremor's sources, or on
  another player's picks or unscored prediction, except that `trace` and `pick` depend on a tremor
  that you recorded. The proofs treat a closed tremor's sources as public, though quakes lie on the
  faults. It's only tested that you see no more of any source than your own traces and the
  judgments, and that a new tremor reveals no secret. Nothing checks how long a reply takes, and the
  faults don't come from a cryptographic generator.

Take anything else to be only tested. That includes understanding commands, signing in, accepting a
valid command, and keeping confirmed changes through a crash.

## The code

To check a change, run `stet prove --thorough` and then `stet test --thorough --scripts`.

| In src/ | What it does |
|-|-|
| main, talk | Start the server, and handle each connection |
| protocol, commands, refusal | Parse a line, and send it to the right module |
| island, waves, geology, seismogram | The grid, the physics, the hidden truth and the traces |
| locate, choices, atlas, survey, chart | Pool readings, and draw one part's map or the season's survey |
| state, observers, sheets, board | What's saved, and its rules |
| old_islands | All that keeps an older build's island opening |
| waits | The wait for the next tremor, from start to end |
| calendar, parts, seasons, scoring | Name and close tremors, end seasons, and pay points |
| dues, privacy | For proofs alone: what each observer is owed, and what they mustn't learn |
| stations, desk, predictions, reports, practice, news, help | The other commands, and what players are told |

A module's tests are beside it. Most play on a plain state, with the helpers in games.tests, and
ruler.tests and needles.tests are plain models to compare with. The tests in talk.tests,
crashes.tests and waits.tests run the whole server in a simulation, with the helpers in main.tests.

The scripts in test/ run the built server. They play a season with two bots, try to take all the
names, open an old island, and type the examples above. slow/crowd.py, which is run by hand, has
2,000 observers publish for a whole season. The server took 190 MB for that, and 0.4 s for its
slowest query.
