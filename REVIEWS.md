# Reviews

## 2027-01-07, at 3049b4e

**No bug found.** All of this was tried on the built server.

- **Rules.** Five players published for 65 tremors. 612 maps and 390 surveys, with every kind of
  choice, matched a separate model, each blamed reading was needed, and the scores matched the news.
- **Input.** Huge and negative numbers, control and non-ASCII bytes, CRLF, names such as `only`, an
  HTTP request, half-closed connections, lines at and over 1,024 bytes, and a line left unfinished.
- **Restarts.** 16 connections published as 8 observers through 15 kills and shutdowns. None of
  4,152 confirmed readings was lost or doubled. A linked data folder works. A second server on the
  same data is refused, and so is a log that's cut short after a clean stop.
- **A full island.** slow/crowd.py passes, with a slowest survey of 0.4 s. When 1,999 players asked
  for `survey agreed` at once, all had it within 75 s, and a bystander waited 1.3 s at worst in such
  rushes.

### For the owner to decide
The program does each of these on purpose, but they could hurt or surprise a player. In 1 to 3, the
gaps are from stations at I5, U9 and G17.

1. **The ticket's cases 3 to 7 don't hold as written** (NOTES.md, question 1). Gaps of 13, 13 and 26
   at tolerance 1 fit O6 and O7. The ticket wants a `Q` on O7 and `Blasts, so not drawn: 2`. The
   survey lists 2 as pinned and puts a 1 on O7, since the quarry is at P7, where it has always been.
   A real blast that's misread by a square is drawn in the same way.
2. **Exact readings of a quake beside a quarry can be set aside.** A quake at Q7 gives gaps of 16, 9
   and 28. At the default tolerance its six squares include P7, so it's listed under `Blasts`. That
   line doesn't say it's a guess, and no choice of `survey` draws blasts.
3. **Second parts can still pile up on a quarry, even ones that never happened.** Publish 15, 11 and
   27 at tolerance 1 for each of 6b to 9b. Once they had closed, `readings` said `no second quake`
   of all four, yet the survey had a 4 in place of P7's `Q`, its highest digit. A player who takes
   a blast for the second part would do this by accident.
4. **`erase` rubs out the line between its squares.** After `predict F8 L8`, `erase F8 L8` removes
   all seven squares, not two. The help says only `erase SQUARE...`, and no page gives the rule.
5. **A log that's cut short after a crash opens without its last changes.** After 20 joins, a kill
   and the loss of the log's last 1,000 bytes, the server started and only 11 keys worked. It logged
   a torn record that time, and nothing on another such try. The store can't tell this from a torn
   write, so it matters for backups: copy the data folder only after a clean stop.
