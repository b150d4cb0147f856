# Notes

## Rules that must always hold
1. For the reports received, a path's true count always lies within its stated bounds, even if no
   host listed it, or the collector had to forget it. So does each host's count in `where`, and a
   section's count, however many of its paths were left out or forgotten.
2. One path or host is declared ahead of another only when their bounds don't overlap.
3. An answer names each host that it covers, if that host failed to report for one of its minutes or
   sent two different reports for one. A conflict lasts as long as its minute is kept, and README.md
   gives the odds of missing one.
4. A report that arrives twice is counted once. While its minute is kept, one that is only sent
   again changes no answer, and is never called a conflict.
5. The settings and the fleet fix the memory, however many different paths are reported and however
   long the server runs.
6. No datagram can crash the server.
7. An answer is about exactly the paths that were asked for.
8. A path's bounds are at most README.md's margin apart, and exact if the paths fit. However high
   the cutoffs, and in whatever order the reports arrive, its LOWER in `count` or `top` is at most
   the allowance, `requests` / (`--paths` + 1), below what the hosts listed for it.
9. A section's LOWER is the sum of the lower bounds that `count` gives for its paths, with the same
   options. Its UPPER is `requests`, less the lower bounds of the paths outside it. That can be far
   above LOWER, and it relies on the hosts' totals being true.
10. `hosts=`, `paired=yes` and `where` answer from the chosen hosts' own lists alone, with exactly
    the bounds that those allow. So neither `--paths` nor a host that wasn't chosen affects their
    counts, and `--host-paths` changes no other answer.
11. If each host's traffic is the same in both windows, minute for minute, `risers paired=yes` never
    shows a path as surely risen or fallen, whichever reports were lost.
12. Plain `risers` leaves out the last finished minute, which hosts are still reporting, whenever
    the history has room. That never makes it `too_old`.

## Other rules

### Reports
- A path that is listed with a count of 0 is part of its report, so a report without it differs.
- In choosing what to forget, a path that joins a full minute is credited with the most that can
  have been listed for it before. So it can push out a path with a higher LOWER, and which paths are
  kept can depend on the order of the reports.

### Wrong clocks and restarts
- Minutes that are a multiple of `history` + 1 apart share their memory, so a counted report erases
  the minute that was there, whichever host sent it. After a wrong clock, that may be a minute of
  the history. The one exception is a minute that was replaced by the one `history` + 1 later. If
  the clock steps back, it stays `too_old`, unless it becomes the current or the last finished one.
- A minute that is erased, or lost to a restart, takes its conflicts and the
  hosts' own lists with it. Each host is then named as missing until it reports that minute again,
  and that report is its first. So a host that was in conflict, and sends either report again, is in
  neither `missing` nor `conflicts`, though its other report is left out.
- A report that was dated ahead while the server's clock was fast is still counted when its minute
  really comes, and its host isn't missing. A true report that differs is then a conflict, which
  names the host but leaves the wrong counts.

### Questions
- A question's first words are always its paths or its prefix, so `compare /a minutes=60` compares
  /a with a path called `minutes=60`.
- A window that reaches outside the history is refused, and never shortened. That goes for the
  default of 5 minutes too, so with a shorter history a question has to give `minutes`.
- If a question repeats an option, the last one counts. The earlier ones still have to be well
  formed, but an earlier `hosts=` needn't match any host.
- A question with several faults is refused for the first of these: its form, `not_kept`,
  `unknown_host`, and its window.
- Items of `hosts=` are compared with names byte for byte, and only a `*` at the end is special. So
  a name that has a comma, or ends in `*`, can only be chosen by a prefix.

### Answers
- Bounds that only touch do overlap, so neither of two tied paths is ahead. Rows with the same lower
  bound are sorted by upper bound, highest first, and then by path or host.
- `risers` ranks by growth in requests, and not by percentage. A path has surely risen only if its
  lower bound is above 0, and those that fell come last, with negative numbers. A rank's best place
  counts only the rows that are surely ahead, so one that fell can still be `1+`.
- In `risers`, `missing` doesn't say which of the two windows a host missed.
- `where` ranks a host by its counted reports, even if it missed some of the window or is in
  conflict. Its rank can still be `certain`, unless its lower bound is 0, which doesn't beat
  `others 0 0`.
- A path needn't begin with `/`, so even `section /` may have a LOWER below `requests`. And a host
  may leave out a path that is too long to send, so even a prefix of 1,024 bytes may take in many
  paths, and its section's UPPER can be above `count`'s.

### Tokens and exit codes
- Either token setting may also be JSON, as in `{"TOKEN":"NAME"}`. Only there can a token or a name
  hold a colon.
- A request with a wrong token gets `error bad_token`, if that's shorter than the request. Anything
  else from a stranger gets no reply.
- The exit code is 0 after SIGTERM, and 2 for a bad setting.
