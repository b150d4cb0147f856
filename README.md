# Busiest Names Across the Fleet

A UDP server that merges many hosts' shortened top lists into one ranking, in fixed memory. Every
count has a lower and an upper bound, which admit what was cut from each list.

## Try it

    stet build
    export HOST_TOKENS=web1:web1-0123456789ab,web2:web2-0123456789ab,web3:web3-0123456789ab
    export OPERATOR_TOKENS=ann:ann-0123456789abc
    tmp/main --listen 127.0.0.1:9000

Then in another bash:

    send() {
      { printf "$1" | dd bs=65507 iflag=fullblock status=none >&3
        timeout 2 dd bs=65507 count=1 status=none <&3; } 3<>/dev/udp/127.0.0.1/9000
    }
    minute=$(( $(date +%s) / 60 - 1 ))
    send "web1-0123456789ab report $minute 1000 40\n500 /home\n200 /cart\n120 /search\n45 /help\nend"
    send "web2-0123456789ab report $minute 800 30\n400 /home\n100 /search\nend"
    send "ann-0123456789abc top minutes=1 until=$minute"

The last of those prints this, with your own minute:

    ok minutes 29989860 29989860
    requests 1800
    missing web3:1
    1 certain 900 900 /home
    2-3 unsure 220 220 /search
    2-3 unsure 200 230 /cart
    4+ unsure 45 75 /help
    others 0 70
    end

web2 didn't list /cart, but may have had 30 requests for it, so it could be second or third.

## Settings

| Setting | Meaning |
|-|-|
| `HOST_TOKENS` | `NAME:TOKEN,...` for every host that should report |
| `OPERATOR_TOKENS` | The same, for those who may ask |
| `--listen HOST:PORT` | Where datagrams arrive |
| `--history 120` | How many finished minutes to keep, up to 1,440 |
| `--paths 1000` | How many paths to keep for each minute, up to 100,000 |

Use random tokens of at least 16 bytes, with no spaces or colons, or the server won't start. They
travel unencrypted, so keep the server on a network that you trust.

A full minute forgets its weakest paths, and widens their bounds to match. At the default settings
and with every path different, the server took 18 MB for 40-byte paths and 130 MB for the longest.
`top` or `risers` over that whole history tripled those figures, and took up to a quarter of a
second. Both grow with the window's minutes × `paths`: two hours of 100,000 paths took 12 seconds.
`count` and `compare` are quick at any size. A report of 1,000 paths took 1 ms, and 5 ms with
`--paths 100000`. Each host also takes 9 bytes a minute, which is 39 MB for 3,000 hosts over a day.

The server does one thing at a time. About 1 MB of datagrams can wait their turn, and any more are
lost. So hosts should spread their reports over the minute, and have to send them again.

## Protocol

Each request and each reply is one datagram of text. A minute is Unix time divided by 60, rounded
down. A refusal is `error CODE explanation`, and changes nothing.

| Request | Who | Reply |
|-|-|-|
| `TOKEN report MINUTE TOTAL CUTOFF`, then lines of `COUNT PATH`, then `end` | host | `ok counted MINUTE`, `ok duplicate MINUTE` or `ok conflict MINUTE` |
| `TOKEN top` | operator | The leaders |
| `TOKEN risers` | operator | The same for growth: the latest minutes, less as many before them |
| `TOKEN count PATH` | operator | `count LOWER UPPER PATH` |
| `TOKEN compare PATH PATH` | operator | Both counts, and `order ahead`, `behind` or `overlap` for the first |
| `TOKEN now` | either | `ok now MINUTE`, by the server's clock |

CUTOFF is the largest count that the host left out, or 0 if it left out nothing. A path is up to
1,024 bytes of printable UTF-8 without spaces. A host should escape or shorten any other before it
counts requests, or leave it out and raise its cutoff. It should send a report again, after a random
pause, until it gets a reply.

Only a host's first report for a minute is counted. A later one is a `duplicate`, and changes
nothing, if it has the same total, cutoff, paths and counts, in any order and with any spacing. Any
other is a `conflict`, as when two machines share a token or a host restarts in mid-minute. The
first report stands, but that host's minute is in conflict for as long as the minute is kept.
Reports are compared by a 64-bit fingerprint, so the odds that a different one passes as a duplicate
by chance are 1 in 2^64, or about 18 billion billion. A host could craft such a pair on purpose.

A question is one line. It may end with `minutes=N` (5 by default) and `until=MINUTE` (by default,
the last finished minute). `top` and `risers` also take `limit=N` (10 by default, and up to 1,000).
In its answer:

- `ok minutes FIRST LAST`, `requests` and `missing` cover the window, or both windows for `risers`.
  `missing` has `HOST:N` for each host that has no report, or is in conflict, for N of those
  minutes. **Bounds and ranks say nothing about the reports that are missing or weren't counted.**
  So a path can seem to have risen, even with a `certain` rank, just because some hosts' earlier
  reports are missing.
- `conflicts N HOST...` comes next, if those minutes have any. N counts the pairs of a host and a
  minute that are in conflict. The first three of those hosts are named, in the order of `missing`.
- A row is `RANK certain|unsure LOWER UPPER PATH`. Rows are sorted by lower bound, but only RANK
  declares an order: `1` is that place, `2-3` is any of those, and `4+` is fourth at best.
- `others LOWER UPPER` bounds each path that has no row.

## What's proved

These are about the reports that the server holds. One that was lost to a restart, or to a jump in
the clock (see NOTES.md), counts as missing. A report is *honest* if its counts and its cutoff are
true of the minute that it names, which takes a clock that is right. The paths *fit* if no minute of
the window has more than `paths` different ones on its lists. The *margin* is the sum of the
window's cutoffs, plus `requests` / (`paths` + 1).

Of every answer, from the parsed question to the values that are printed:

- If the reports are honest, every path's true count or rise lies within its bounds, whether it was
  listed, cut by a host or forgotten here, and every row's true place is within its rank.
- If the paths fit, all bounds are exactly what the reports allow, including `others`.
- Even if they don't, a named path's bounds are at most the margin apart. The upper bound of
  `others` is at most the margin above zero, or above the lower bound of the last of `limit` rows.
- Rows are in order, and are different paths that some host listed. They're the stored paths with
  the highest lower bounds, and as many as `limit` allows. If the paths fit, all are stored.
- Neither `compare` nor a rank puts one path ahead of another whose bounds overlap its own. Without
  an overlap, `compare` gives the order, and a row that is also ahead of `others` is `certain`.
- It names every host that has no report, or is in conflict, for some minute of its window, and no
  other. It counts each of that window's conflicts once. `requests` is the sum of the totals in that
  window's counted reports.

Of every datagram:

- A well-formed report is filed under the host whose token it carries, for the minute that it
  names, unless that minute hasn't begun or has expired. The reply names that minute.
- A host's first report for a minute is counted. A later one is a conflict exactly if its
  fingerprint differs, and the same report always has the same fingerprint.
- A conflict marks that host's minute and changes no count. Nothing but a first report or a conflict
  changes what's stored. Of the minutes that are less than `history` from the clock's, a report
  changes only its own, and clears no conflict.
- An operator's question is taken if it's well formed, and only then. It may name any path that a
  host can report. It's read with exactly the command, the paths and the options that it gives, and
  the defaults above for the rest. Its answer is about those paths and that window.
- If its first word is a known token, it gets a reply.
- Only an operator's token gets an answer. Any other reply is the minute, a receipt or one of the
  fixed refusals, and a stranger's is shorter than its request.
- Afterwards, at most `paths` paths, of at most 1,024 bytes, are stored for each of `history` + 1
  minutes.
- It doesn't make the server panic, and no sum overflows.

## What's only tested

- Reading a report's list and counts, and which characters a path may have. A report's numbers and
  paths are checked as each one arrives.
- That different reports have different fingerprints.
- Printing an answer, which includes picking the hosts for `conflicts`, and sending each reply to
  whoever asked. So is the rule that a limit of 15 always fits.
- Reading the settings and the clock, and looking a token up, which a library does.
- That the choice of refusal tells a host or a stranger nothing about the counts.
- The memory and the time that the process really takes, and the largest sizes, in test/load.py.

src/main.tests also runs the server on made-up traffic while its clock jumps both ways, and checks
every kind of answer against the plain model in src/model.tests.
