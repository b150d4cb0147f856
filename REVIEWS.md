# Reviews

## 2027-01-08, at 88538d4

**No bug found.** These were tried on the built server:

- About 300,000 questions of every kind, on 2,000 servers with small and large `--paths` and
  `--host-paths`, against a separate model written from README.md. The traffic had ties, raised
  cutoffs, and lost, repeated and conflicting reports. Every bound held the true count, and where
  nothing was forgotten, every line matched.
- Odd paths, the edges of the numbers and the history, strangers, 100,000 damaged requests, odd
  token settings, the largest IPv6 datagram, a restart, and reports during a slow question.
- Six million different paths, and paths whose lengths keep changing. Time and memory were about as
  README.md says. The hosts' own lists took up to a fifth more than its formula.

Jumps of the clock were tried only by running the project's own tests.

### For the owner to decide

Each of these was seen, and keeps the written rules, but could hurt a user. The worst is first.

1. **Should a full minute be able to forget the paths that were listed most?** It can once hosts
   raise their cutoffs, as README.md tells them to for a path that they can't send. So visitors can
   cause it, by requesting one overlong URL. At the default settings, ten hosts each list
   `2000 /home`, `1000 /cart` and 1,000 paths of their own with 2 each, with a total of 8000 and a
   cutoff of 3000. `top limit=3` has `1+ unsure 2000 29000 /home`, and then two paths that were
   listed with 2. /cart has no row. The reports give exactly 20,000 and 10,000, and `section /home`
   has a LOWER of 2000. The bounds are true, but README.md's "forgets its weakest paths" doesn't
   prepare an operator for this. `hosts=*` avoids it, given `--host-paths`.
2. **Should plain `risers` say `certain` after an outage?** Host a reports `10 /x` for both minutes,
   and b reports `500 /x` for the later one only. The answer is `1 certain 500 500 /x`, and
   `missing b:1` doesn't say which window b missed. `paired=yes` gives 0, but is refused at the
   default settings.
3. **Should `where` say `certain` of a host in conflict?** Host a reports `10 /x` and then `900 /x`
   for one minute, and b reports `500 /x`. The rows are `1 certain 500 500 b` and
   `2 certain 10 10 a`. Only the `missing` and `conflicts` lines warn of it.
4. **Should a conflict outlast a restart?** After that conflict and a restart, a sends its second
   report again. It's counted, and a is named in neither line, though its other report is left out.
5. **Should a ranking's size be limited?** With `--paths 100000 --host-paths 1000` and 100 hosts,
   `top minutes=50` over five million different paths took 5 s, and raised the memory from 1.3 GB to
   2.4 GB. Only about 1 MB of reports can wait meanwhile, and running out of memory would lose the
   whole history.
6. **Is a section's UPPER of use on a site with a long tail?** A host with a total of 100,000 and a
   cutoff of 1 lists `30 /api/x` and `20 /home`. `section /shop/` is `0 99950`. No tighter bound
   would be safe with today's reports. This is also an open question in NOTES.md.
