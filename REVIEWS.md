# Reviews

## 2027-01-07, at 3049b4e

**No bug found.** All of this was tried on the built server.

- **Rules.** Five players published for 65 tremors. 612 maps and 390 surveys, with every kind of
  choice, matched a separate model, each blamed reading was needed, and the scores matched the news.
- **Input.** Huge and negative numbers, control and non-ASCII bytes, CRLF, names such as `only`, an
  HTTP request, half-closed connections, lines at and over 1,024 bytes, and a line left unfinished.
- **Restarts.** 16 connections published as 8 observers through 15 kills and shutdowns. None of
  4,152 confirmed readings was lost or doubled. A linked data folder works. A second server on the
  same data is refused, and so is a log that's cut short after a clean stop.
- **A full island.** slow/crowd.py passes, with a slowest survey of 0.4 s. When 1,999 players asked
  for `survey agreed` at once, all had it within 75 s, and a bystander waited 1.3 s at worst in such
  rushes.

### For the owner to decide
The program does each of these on purpose, but they could hurt or surprise a player. In 1 to 3, the
gaps are from stations at I5, U9 and G17.

1. **The ticket's cases 3 to 7 don't hold as written** (NOTES.md, question 1). Gaps of 13, 13 and 26
   at tolerance 1 fit O6 and O7. The ticket wants a `Q` on O7 and `Blasts, so not drawn: 2`. The
   survey lists 2 as pinned and puts a 1 on O7, since the quarry is at P7, where it has always been.
   A real blast that's misread by a square is drawn in the same way.
2. **Exact readings of a quake beside a quarry can be set aside.** A quake at Q7 gives gaps of 16, 9
   and 28. At the default tolerance its six squares include P7, so it's listed under `Blasts`. That
   line doesn't say it's a guess, and no choice of `survey` draws blasts.
3. **Second parts can still pile up on a quarry, even ones that never happened.** Publish 15, 11 and
   27 at tolerance 1 for each of 6b to 9b. Once they had closed, `readings` said `no second quake`
   of all four, yet the survey had a 4 in place of P7's `Q`, its highest digit. A player who takes
   a blast for the second part would do this by accident.
4. **`erase` rubs out the line between its squares.** After `predict F8 L8`, `erase F8 L8` removes
   all seven squares, not two. The help says only `erase SQUARE...`, and no page gives the rule.
5. **A log that's cut short after a crash opens without its last changes.** After 20 joins, a kill
   and the loss of the log's last 1,000 bytes, the server started and only 11 keys worked. It logged
   a torn record that time, and nothing on another such try. The store can't tell this from a torn
   write, so it matters for backups: copy the data folder only after a clean stop.

## 2027-01-07, at b359a33

**No bug found.** This looked where the review above didn't, on the built server.

- **Seasons.** Six players played 40 seasons, through 13 kills and shutdowns. 2,880 uses of `predict`
  and `erase`, and each season's `faults`, winners and scores, matched a separate model.
- **Upgrades.** Islands were played for 46 tremors on the builds of dba664e and f7ae130, killed, and
  played on to tremor 95 on this one. From f7ae130, 584 replies were the same but for `Began at`. For
  dba664e, see 6 below. Both old builds then refused the island, and left it unharmed.
- **The disk.** While writes failed, changes were refused and queries answered, and play went on
  afterwards without a restart. The data was also moved, removed and replaced while in use.
- **Connections.** A line typed a letter at a time between news, heavy input behind `quit` or a wrong
  key, a client that never reads, the server piped into itself, and IPv4 clients on an IPv6 socket.
  While 200 connections sent the longest `erase` lines, a bystander waited 0.2 s at worst.
- **Practice.** In 5,000 drills, each true answer that fits the paper was called exact. In all 1,476
  with two quakes, the main source began first.

### For the owner to decide
The five above are still open. In 2, the gaps are from stations at I5, U9 and G17, at tolerance 1.

1. **Spare names can find the faults without reading a trace.** One address joined as 29 spare names,
   which published random gaps at tolerance 5. As each tremor closed, the `sound` and `missed` in
   `readings` gave its exact square, 48 times out of 48. A 30th name, with no station, predicted those
   that weren't quarries. It earned 100, 130 and 100 in three seasons, and the spare names bore all the
   penalties. README.md says that judgments are shown, but not that they give this much away.
2. **A second name can outvote an honest player.** Ann publishes 7, 20 and 20, and `map 1 agreed` has
   just K8. Bob publishes 23, 8 and 24, and then 23 again as `bob2`. `map 1 agreed` now has R11 and
   R12, with `Left out: 1 2 3`. `survey agreed` draws them with no sign of a dispute.
3. **A blind prediction can earn far more than NOTES.md's "a few points".** That's only the average.
   Over 240 seasons, the 40 squares from I8 to R11 would have averaged -1, but earned 64 or more in a
   quarter of them, and 204 at best. A perfect prediction earns about 300. With a different guess
   under each of several names, a player can keep the luckiest.
4. **A restart begins the wait for a tremor afresh.** NOTES.md says that each wait is within a third
   of the pace, and that time stands still while the server is down. At `--pace 3s`, with a restart
   every 1.8 s, no tremor came in 22 s. That costs little at the usual pace, but at `--pace 24h` a
   nightly restart would lose about half of the tremors.
5. **Changes are confirmed for a moment after the data folder is swapped.** Move the folder away,
   put a copy in its place, and at once send `plant U9`. It's confirmed, but after a restart the
   station is gone. Up to 23 changes got through in such tries, before the store noticed, logged it
   and refused the rest. So stop the server before restoring a backup.
6. **An island from before e15fcfa shows points that were never paid.** That commit widened the rings,
   and `readings` judges closed tremors afresh. A gap of 15 +/- 1 from I5 went from `missed, -3` to
   `sound, +5`, and 46 other judgments changed too, while `scores` stayed as it was. README.md says that
   an old island "opens as it is". It passes within 40 tremors.
7. **A returning player can be told `You had no station up` when they had.** It happens if a tremor
   comes after they connect and before they `login`. Their trace is there, and `status` lists it.
