# Notes

## Open questions
- The spec gives no wire format, and doesn't say how the collector learns the fleet or who may
  call it. Requests are text, one to a datagram, and each carries a token. The hosts that have
  tokens are the fleet.
- The spec asks for fixed memory and doesn't mention saving. Nothing is saved, so after a restart
  every host is named as missing for the earlier minutes, until it sends those reports again.

## Rules that must always hold
1. For the reports received, a path's true count always lies within its stated bounds, even if no
   host listed it, or the collector had to forget it. So does each host's count in `where`, and a
   section's count, however many of its paths were left out or forgotten.
2. One path or host is declared ahead of another only when their bounds don't overlap.
3. Hosts that failed to report are named with the answer. With `hosts=`, those are the chosen ones.
4. A report that arrives twice is counted once. While its minute is kept, one that is only sent
   again changes no answer, and is never called a conflict.
5. The settings and the fleet fix the memory, however many different paths are reported and however
   long the server runs.
6. No datagram can crash the server.
7. If a host sent two different reports for a minute, every answer that covers that host and minute
   names the host. That lasts as long as the minute is kept, and README.md gives the odds of missing
   one.
8. An answer is about exactly the paths that were asked for.
9. If each host's traffic is the same in both windows, minute for minute, `risers paired=yes` never
   shows a path as surely risen or fallen, whichever reports were lost.
10. A host that wasn't chosen has no effect on an answer's counts.
11. `hosts=`, `paired=yes` and `where` answer from the hosts' own lists alone, with exactly the
    bounds that those allow. `--host-paths` changes no other answer, and `--paths` changes none of
    these.
12. A section's LOWER is the sum of the lower bounds that `count` gives for its paths, with the same
    options. Its UPPER is `requests`, less the lower bounds of the paths outside it. That can be far
    above LOWER, and it relies on the hosts' totals being true.
13. However high the cutoffs, and in whatever order the reports arrive, a path's LOWER in `count` or
    `top` is at most `requests` / (`--paths` + 1) below what the hosts listed for it.
14. A path's bounds are at most README.md's margin apart, and exact if the paths fit.
15. Plain `risers` leaves out the last finished minute, which hosts are still reporting, whenever
    the history has room. That never makes it `too_old`.

## Other rules
- In choosing what to forget, a path that joins a full minute is credited with the most that can
  have been listed for it before. So it can push out a path with a higher LOWER, and which paths are
  kept can depend on the order of the reports.
- A path that is listed with a count of 0 is part of its report, so a report without it differs.
- Reports are taken in any order, for any minute in the history and for the current one, since a
  host's clock may be a little fast.
- Minutes that are a multiple of `history` + 1 apart share their memory. So a report that is dated
  by a wrong clock may erase another minute, whose hosts are then named as missing.
- A minute that was replaced by the one `history` + 1 later stays `too_old` if the clock steps
  back, unless it becomes the current or the last finished minute. In every other case, a report
  that is counted erases the minute that shared its memory.
- When a minute is erased or lost to a restart, so are its conflicts and the hosts' own lists. Each
  host's next report for that minute is then its first. If the server's clock has been wrong, even a
  host that isn't chosen may have erased a minute, and the chosen ones are then named as missing.
- So a host that was in conflict before a restart, and sends either report again, is named in
  neither `missing` nor `conflicts` for that minute, though its other report is left out.
- A report that was dated ahead while the server's clock was fast outlasts the clock's correction.
  When that minute really comes, it's still counted, and its host isn't missing. A true report that
  differs is then a conflict, which names the host but leaves the wrong counts.
- A report is refused whole if it lists a path twice, if its counts and its cutoff add up to more
  than its total, or if it leaves requests out and has a cutoff of 0.
- A host that served nothing still has to report, with a total of 0, or it's named as missing.
- Paths are compared byte for byte, and any that a host can report can be asked about. A question's
  first words are always its paths, so `compare /a minutes=60` compares /a with a path called
  `minutes=60`. The same goes for a section's prefix.
- A path needn't begin with `/`, so even `section /` may have a LOWER below `requests`.
- A host may leave out a path that is too long to send. So even a prefix of 1,024 bytes may take in
  many paths, and its section's UPPER can be above `count`'s.
- The default window is 5 minutes even if `history` is shorter, so with a short history a question
  has to give `minutes`.
- If a question repeats an option, the last one counts. The earlier ones still have to be well
  formed, but an earlier `hosts=` needn't match any host.
- A question with several faults is refused for the first of these: its form, `not_kept`,
  `unknown_host`, and its window.
- Items of `hosts=` are compared with names byte for byte, and only a `*` at the end is special. So
  a name that has a comma, or ends in `*`, can only be chosen by a prefix.
- A host in conflict still has a counted report, which `hosts=` and `where` use. So its rank in
  `where` can be `certain`, and only the `missing` and `conflicts` lines warn of it.
- Bounds that only touch do overlap, so neither of two tied paths is ahead.
- Rows with the same lower bound are sorted by upper bound, highest first, and then by path or
  host.
- `risers` ranks by growth in requests, and not by percentage. A path has surely risen only if its
  lower bound is above 0, and those that fell come last, with negative numbers.
- Without `paired=yes`, `risers` counts every report that it holds, even from a host that missed one
  of the windows. So a steady path can be `1 certain` after an outage. The host is named, but not
  the window it missed.
- `where` ranks a host by the reports that it has, even if it missed some of the window. A host
  whose lower bound is 0 is never `certain`, since it doesn't beat `others 0 0`.
- A rank's best place counts only the rows that are surely ahead. So a path that fell can be `1+`
  among the risers, though every path that nobody asked for did better.
- `top` and `risers` merge their whole window at once, and `section` reads all of it. A long one may
  hold up reports, and hosts then send them again.
- A window that reaches outside the history is refused, and never shortened.
- An answer of over 65,507 bytes is refused as `too_large`. A limit of 15 or less always fits.
- The server doesn't start unless one answer can name the whole fleet. That allows 48,000 bytes,
  at 6 more than its name for each host, or 3,000 hosts with 10-byte names. A name can have at
  most 255 bytes. The tokens also have to fit the system's limit, which README.md gives.
- Either token setting may also be JSON, as in `{"TOKEN":"NAME"}`. Only there can a token or a name
  hold a colon.
- A request with a wrong token gets `error bad_token`, if that's shorter than the request. Anything
  else from a stranger gets no reply.
- The exit code is 0 after SIGTERM, and 2 for a bad setting.
