# The Scribbling Needles

A shared island trembles every few minutes. Players plant seismographs, pick the fast and the slow
wave out of noisy traces, and pool their readings to map two hidden faults. It's a TCP server that
any line-by-line client can reach.

## Running it

    stet build
    tmp/main --listen 127.0.0.1:7000
    nc 127.0.0.1 7000        # in another terminal

The island is saved in `./data`, or in the folder that `--data` names. `--pace 30s` makes tremors
come faster than the usual three minutes. Nothing is encrypted, players' keys included. An island
that an older build saved opens as it is, but that build can't open it afterwards.

The time that the server has run since the last tremor counts toward the next, across restarts. Time
spent down doesn't. Each stop or crash may lose a tenth of the pace from that count, or a quarter of
a second if that's more. It can lose more only while saves are failing, or take over half that long.
If you change the pace, the new one sets the wait, and at most one overdue tremor comes at once. An
island that was saved without that count begins a fresh wait.

## Playing

Type `guide` for the rules, `help` for the commands, and `practice` while you wait for a tremor.

    join ann
    plant I5
    plant U9
    plant G17

When the ground shakes, `trace` shows what each station drew, with a column for each second:

    Tremor 1 at G17, on quiet bedrock
    :                                        ..
    :                                        ||.
    :              |.                        |||||..
    :  .  ...     .|||||........  .  . . .. .|||||||||||..........  ... .  . ..
    : -------------|||||---------------------|||||||||||--------------------------
    : ''' ' '''    ||||''''''' '   '  ' ' '  |||||||||||''''''''''''' '' '' ''' ''
    :              |''                       ||||'|'
    :                                        |||
    : 0         1         2         3         4         5         6         7
    : 0123456789012345678901234567890123456789012345678901234567890123456789012345

The waves begin at 13 and 39. The gap grows by two seconds a square, so this was 13 squares away.

    pick 1 G17 13 39 1       the last number is your tolerance, in seconds
    publish 1
    map 1                    the squares that fit everyone's readings, or a conflict
    map 1 agreed             the largest group of readings that agree, unless there's a tie
    survey                   all the season's maps in one
    survey agreed            the same from each largest group, with a note of any disputes
    predict F8 L9 P13        a line where you think a fault runs
    erase L9 P13             rubs out the whole line through them

Three tremors in ten have a second quake, so every tremor has two parts: `1` for the source that
began first, and `1b` for a quake that began later. `pick`, `publish`, `readings` and `map` take
either. Your trace says when each pick's source began, and a reading earns points only if it fits
its own part's source.

One tremor in five is a quarry blast. The survey takes a pinned tremor for one if its area has a
quarry in it, and lists it without drawing it. It never takes a second part for a blast.

Readings are scored when their tremor closes, four tremors later. Predictions are scored when the
season of 20 tremors ends, and then the faults move. NOTES.md has the finer rules.

The judgments of readings are public, and they can give a closed tremor's square away. With enough
names publishing at random, someone can find the faults without reading a trace. The server can't
tell one person's names from several people's, in `agreed` or anywhere else, so a second name can
outvote an honest player too.

For a client of your own: each reply ends with an empty line, a refusal begins with `! `, and news
comes between replies, in lines that begin with `* ` and an empty line after them.

## What's proved

The proofs start from a parsed command and the name that's signed in, and end at the reply's text.
They cover only commands that run to their end, and take the store's word for what its tables do. An
*action* is `plant`, `lift`, `pick`, `publish`, `erase`, or `predict` with squares.

**Maps**
- The reply to `map` has a `#` on a square exactly when it fits every chosen reading, and reports a
  conflict exactly when no square does, or `agreed` meets a tie. It starts from all that part's
  published readings, and each choice keeps just those that it should.
- `map N agreed` reports a conflict exactly when there's more than one largest group of readings
  that share a square. Otherwise it's drawn from the one largest group, and if that leaves any
  readings unused, it ends with a `Left out:` list that's made from just those.
- A map is refused only for a tremor that isn't on record, or a name or number that matches nothing.
- Publishing more never enlarges the area for any choice but `agreed`. If `agreed` has an area both
  before and after one more reading, that area gains no square. This supposes that a new reading
  comes last in its part's list, which is only tested.
- When no square fits, the readings that are blamed are among those chosen, and contradict each
  other.
- Only tested: that each blamed reading is needed, which groups a tie lists, and the words and
  numbers around the chart, including that no other map has a `Left out:` line.

**The survey**
- Each tremor that it counts is sorted into exactly one list, by its area, which is the squares that
  fit its chosen readings. An empty area or a tie is a `CONFLICT`, and over 12 squares is
  `Too vague`. Of the rest, a main part with a quarry in its area goes in `Blasts`, and any other
  in `Pinned`. That's a guess at the cause: a quake can be set aside, and a misread blast drawn.
- A square's digit counts just the tremors in `Pinned` whose areas have that square, with `+` for
  ten or more. Every other square shows its ground, so only a second part can hide a `Q`.
- If `agreed` leaves a reading out of any tremor that the survey counts, `survey agreed` ends with a
  `Readings were left out of:` list that's made from just those, and suggests the first.
- Only tested: which tremors are counted, that each list is printed whole, in order and under its
  own label, that no other survey has that last line, when a survey is refused, and that the survey
  uses the choice that I typed.

**Time**
- Saving the current wait brings no tremor while its count is under two thirds of the pace, and
  exactly one once it has reached four thirds, however overdue it is. A save that brings none keeps
  the count.
- Only tested: that the count is the time that the server has run, that it's saved often enough and
  taken up after a restart, and that it starts from nothing after each tremor.

**Picks**
- The true gap is twice the distance, to the nearest second. A reading fits a square exactly when
  its gap is within its tolerance of that square's true gap. So if my two marks are together off by
  no more than my tolerance, my reading fits the place that shook.
- `pick` saves the marks and the tolerance that I gave, for the part that I named.
- No action changes the picks or the readings of any part but the one that it names.
- Only tested: that `publish` posts just the picks that I meant, each with the tolerance that I
  gave, and how a trace shows my picks and when they began.
- Only tested: that the drawn trace jumps in the true seconds. That's read back from the paper at
  every distance on land, averaged over noise, since noise may hide a wave on any one trace.

**Points**
- Each tremor adds to my all-time score just what the guide promises for my readings of the tremors
  that it closes, and at a season's end for my prediction, which is then emptied. Each tremor closes
  once, and no other change moves that score. The readings of both parts count.
- A reading is sound exactly when it fits its own part's source. A miss is `no second quake`,
  `wrong part` or `missed` just as NOTES.md says. In a tremor that was saved before there were
  parts, a main reading may fit either source. That the main source is the one that began first
  isn't proved.
- A season's winners are exactly those who finished it on the highest score above zero.
- Only tested: how the season's score adds up, which squares `predict` and `erase` change, which
  tremors count as saved before parts, and how judgments, scores and winners are shown.

**Every change** keeps these rules, which are also checked before it's saved:
- A reading comes from its observer's own pick of an open tremor, and stays as it is until that
  tremor is forgotten.
- A name keeps its key, and time moves on by one tremor at most.
- The faults move only between seasons, and are revealed just as theirs ends. A tremor is never
  rewritten.

An action never publishes for another observer, or touches their account or picks, and nobody has
two stations on one square. That a station gives at most one reading of each part is checked by the
store on every change, and isn't proved.

**Secrets**
- No reply, refusal or news depends on this season's faults, on an open tremor's sources or
  whether it had a second quake, or on another observer's picks or prediction. The one exception is
  that `trace` and `pick` may depend on the tremor that I name, if I recorded it. Picking or
  predicting changes nothing that anyone else is told, until the prediction is scored.
- The proofs treat a closed tremor's sources as public, though its quakes lie on the faults. That
  nothing of them is shown but the readings' judgments is only tested, and those judgments can give
  the exact square away.
- Also only tested: that `trace` and `pick` show nothing of the sources but my own stations' traces,
  that a new tremor brings no secret into view, and that a connection is answered as the observer
  who signed in.
- Nothing checks how long a reply takes. Faults and noise come from a fast generator with a random
  64-bit seed, which isn't a cryptographic one.

The rest is only tested. That includes parsing, `join` and `login`, that a valid action is accepted,
and that confirmed commands survive a crash. test/season.py has two bots play a season on the built
server, test/names.py checks that 30 addresses can't take all the names, and test/old_island.py
opens an island that was saved before there were parts. slow/crowd.py has 2,000 observers publish
both parts of every tremor for a season, in which the server took 190 MB, and 0.4 s for its slowest
query.

## The code

| In src/ | What it does |
|-|-|
| main, talk | Start the server, keep time, and handle each connection |
| protocol, commands, refusal | Parse a line, and send it to the right module |
| island, waves, geology, seismogram | The grid, the physics, the hidden truth and the traces |
| locate, choices, atlas, chart | Pool readings, and draw the public maps |
| state, observers, sheets, board | What's saved, and its rules |
| calendar, parts, waits, seasons, scoring | Name, time and close tremors, end seasons, and pay points |
| dues, privacy | For proofs alone: what each observer is owed, and what they mustn't learn |
| stations, desk, predictions, reports, practice, news, help | The other commands, and what players are told |
