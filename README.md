# The Scribbling Needles

A shared island trembles every few minutes. Players plant seismographs, pick the fast and the slow
wave out of noisy traces, and pool their readings to map two hidden faults. It's a TCP server that
any line-by-line client can reach.

## Running it

    stet build
    tmp/main --listen 127.0.0.1:7000
    nc 127.0.0.1 7000        # in another terminal

The island is saved in `./data`, or in the folder that `--data` names. `--pace 30s` makes tremors
come faster than the usual three minutes. Nothing is encrypted, players' keys included.

## Playing

Type `guide` for the rules, `help` for the commands, and `practice` while you wait for a tremor.

    join ann
    plant I5
    plant U9
    plant G17

When the ground shakes, `trace` shows what each station drew, with a column for each second:

    Tremor 1 at G17, on quiet bedrock
    :                                        ..
    :                                        ||.
    :              |.                        |||||..
    :  .  ...     .|||||........  .  . . .. .|||||||||||..........  ... .  . ..
    : -------------|||||---------------------|||||||||||--------------------------
    : ''' ' '''    ||||''''''' '   '  ' ' '  |||||||||||''''''''''''' '' '' ''' ''
    :              |''                       ||||'|'
    :                                        |||
    : 0         1         2         3         4         5         6         7
    : 0123456789012345678901234567890123456789012345678901234567890123456789012345

The waves begin at 13 and 39. The gap grows by two seconds a square, so this was 13 squares away.

    pick 1 G17 13 39 1       the last number is your tolerance, in seconds
    publish 1
    map 1                    the squares that fit everyone's readings, or a conflict
    survey                   all the season's maps in one
    predict F8 L9 P13        a line where you think a fault runs

Readings are scored when their tremor closes, four tremors later. Predictions are scored when the
season of 20 tremors ends, and then the faults move. NOTES.md has the finer rules.

For a client of your own: each reply ends with an empty line, a refusal begins with `! `, and news
comes between replies, in lines that begin with `* ` and an empty line after them.

## What's proved

- Given the chosen readings, a square is a candidate exactly when it fits them all, so more readings
  never enlarge the area.
- There's a conflict exactly when no square fits. The readings that it names are among those chosen,
  and contradict each other.
- A choice never brings in a reading that it wasn't given, and with no choice they're all used.
  Which ones `only`, `without` and `agreed` keep is only tested, as is fetching them from the board
  and drawing the map.
- A gap that's off by less than its tolerance never rules out the source, and an exact one always
  scores above zero. That the trace shows the waves in the right seconds is only tested.
- A closed tremor never counts as open later, a prediction is emptied as it's paid, and an observer
  never has two stations standing on one square.

These are checked on every change, and nothing is saved if one is broken: a reading is its
observer's own pick of an open tremor, there's one at most for each trace, and it's never edited. A
name keeps its key, and points are paid only as a tremor comes.

The rest is only tested. That includes the amounts of points, that each is paid once, that confirmed
commands survive a crash, and that no reply gives away a secret. The code that draws the public maps
is handed only the board of published readings. test/season.py has two bots play a season on the
built server. slow/crowd.py plays one with 2,000 observers, in which the server took 140 MB, and
0.2 s for its slowest query.

## The code

| In src/ | What it does |
|-|-|
| main, talk | Start the server, keep time, and handle each connection |
| protocol, commands, refusal | Parse a line, and send it to the right module |
| island, waves, geology, seismogram | The grid, the physics, the hidden truth and the traces |
| locate, choices, atlas, chart | Pool readings, and draw the public maps |
| state, observers, sheets, board | What's saved, and its rules |
| calendar, seasons, scoring | Close tremors, end seasons, and pay points |
| stations, desk, predictions, reports, practice, news, help | The other commands, and what players are told |
