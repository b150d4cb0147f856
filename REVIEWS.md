# Reviews

## 2027-01-08, at 88538d4

**No bug found.** These were tried on the built server:

- About 300,000 questions of every kind, on 2,000 servers with small and large `--paths` and
  `--host-paths`, against a separate model written from README.md. The traffic had ties, raised
  cutoffs, and lost, repeated and conflicting reports. Every bound held the true count, and where
  nothing was forgotten, every line matched.
- Odd paths, the edges of the numbers and the history, strangers, 100,000 damaged requests, odd
  token settings, the largest IPv6 datagram, a restart, and reports during a slow question.
- Six million different paths, and paths whose lengths keep changing. Time and memory were about as
  README.md says. The hosts' own lists took up to a fifth more than its formula.

Jumps of the clock were tried only by running the project's own tests.

### For the owner to decide

Each of these was seen, and keeps the written rules, but could hurt a user. The worst is first.

1. **Should a full minute be able to forget the paths that were listed most?** It can once hosts
   raise their cutoffs, as README.md tells them to for a path that they can't send. So visitors can
   cause it, by requesting one overlong URL. At the default settings, ten hosts each list
   `2000 /home`, `1000 /cart` and 1,000 paths of their own with 2 each, with a total of 8000 and a
   cutoff of 3000. `top limit=3` has `1+ unsure 2000 29000 /home`, and then two paths that were
   listed with 2. /cart has no row. The reports give exactly 20,000 and 10,000, and `section /home`
   has a LOWER of 2000. The bounds are true, but README.md's "forgets its weakest paths" doesn't
   prepare an operator for this. `hosts=*` avoids it, given `--host-paths`.
2. **Should plain `risers` say `certain` after an outage?** Host a reports `10 /x` for both minutes,
   and b reports `500 /x` for the later one only. The answer is `1 certain 500 500 /x`, and
   `missing b:1` doesn't say which window b missed. `paired=yes` gives 0, but is refused at the
   default settings.
3. **Should `where` say `certain` of a host in conflict?** Host a reports `10 /x` and then `900 /x`
   for one minute, and b reports `500 /x`. The rows are `1 certain 500 500 b` and
   `2 certain 10 10 a`. Only the `missing` and `conflicts` lines warn of it.
4. **Should a conflict outlast a restart?** After that conflict and a restart, a sends its second
   report again. It's counted, and a is named in neither line, though its other report is left out.
5. **Should a ranking's size be limited?** With `--paths 100000 --host-paths 1000` and 100 hosts,
   `top minutes=50` over five million different paths took 5 s, and raised the memory from 1.3 GB to
   2.4 GB. Only about 1 MB of reports can wait meanwhile, and running out of memory would lose the
   whole history.
6. **Is a section's UPPER of use on a site with a long tail?** A host with a total of 100,000 and a
   cutoff of 1 lists `30 /api/x` and `20 /home`. `section /shop/` is `0 99950`. No tighter bound
   would be safe with today's reports. This is also an open question in NOTES.md.

## 2027-01-08, at 22f97fe

**No bug found.** This review looked where the one above didn't. These were tried on the built
server, whose clock was moved from outside the process:

- A million reports and 900,000 questions of every kind, while the clock ticked and jumped both
  ways, by whole histories and to before 1970. Receipts and missing hosts followed NOTES.md, and
  every bound and rank held the truth.
- Thirty days of minutes, with new paths of changing lengths and `--host-paths 100`. Memory stopped
  growing at 188 MB by the eighth day.
- 200 hosts that sent every report twice while four operators asked. Each answer's counts agreed
  with its own `missing` line.
- Floods from a stranger, callers that vanish, signals while busy, servers racing for one port, a
  report cut at every byte, long paths that barely differ, more token settings, and the ticket's
  cases.
- 40 million stored paths. `risers` over all of them took 25 s and 8.8 GB, and was answered.

### For the owner to decide

The six questions above are still open. These too were seen, and keep the written rules. The worst
is first.

7. **Should a question's default window include the minute that hosts are still reporting?**
   README.md tells them to spread their reports over the minute, so plain `risers` is usually short
   of some, even when nothing has failed. Ten hosts each have 1000 a minute for /home and 1 for
   /rare, and then 1080 and 2 for the last five minutes. Five have yet to send the last. `risers`
   has `1 certain 40 40 /rare` and `2+ unsure -1400 -1400 /home`, so the real leader seems to have
   surely fallen. Once the rest arrive, it has `1 certain 4000 4000 /home`. The five are named as
   missing, but some healthy hosts nearly always will be. README.md warns only of a false rise. An
   earlier `until` avoids it, and so does `paired=yes`, given `--host-paths`.
8. **Should a path be allowed characters that can't be seen?** A host lists 900 for /home followed
   by a zero-width space (U+200B), and 5 for /home. The rows print as `1 certain 900 900 /home` and
   `2 certain 5 5 /home`. No-break spaces are taken too, but one direction mark (U+200F) gets the
   whole report refused. If hosts decode URLs, visitors can cause either. README.md says just
   "printable", so a host's author can't tell which characters to escape.
9. **Should reports that are dated ahead outlast the clock's correction?** The server and host a
   are an hour fast, and a reports `500 /old`. The clocks are put right. When that minute really
   comes, `top minutes=1` has `1 certain 500 500 /old`, and a isn't missing. Its true report then
   gets `ok conflict`, so a is named, but the wrong count stays.
10. **Should tokens be readable from a file?** NOTES.md allows 3,000 hosts with 10-byte names. With
    16 random bytes in hex for each token, `HOST_TOKENS` is then over Linux's 128 KB limit for one
    variable, and the server can't be launched: "Argument list too long". Tokens of 22 characters
    fit.

## Since those reviews

The owner has settled all ten questions. 1 and 7 were mended, README.md now answers 8 and 10, and
the rest stay as the program behaved. README.md and NOTES.md have today's rules.
