# Busiest Names Across the Fleet

A UDP server that merges many hosts' shortened top lists into one ranking, in fixed memory. Every
count has a lower and an upper bound, which admit what was cut from each list.

## Try it

    stet build
    export HOST_TOKENS=web1:web1-0123456789ab,web2:web2-0123456789ab,web3:web3-0123456789ab
    export OPERATOR_TOKENS=ann:ann-0123456789abc
    tmp/main --listen 127.0.0.1:9000

Then in another bash:

    send() {
      { printf "$1" | dd bs=65507 iflag=fullblock status=none >&3
        timeout 2 dd bs=65507 count=1 status=none <&3; } 3<>/dev/udp/127.0.0.1/9000
    }
    minute=$(( $(date +%s) / 60 - 1 ))
    send "web1-0123456789ab report $minute 1000 40\n500 /home\n200 /cart\n120 /search\n45 /help\nend"
    send "web2-0123456789ab report $minute 800 30\n400 /home\n100 /search\nend"
    send "ann-0123456789abc top minutes=1 until=$minute"

The last of those prints this, with your own minute:

    ok minutes 29989860 29989860
    requests 1800
    missing web3:1
    1 certain 900 900 /home
    2-3 unsure 220 220 /search
    2-3 unsure 200 230 /cart
    4+ unsure 45 75 /help
    others 0 70
    end

web2 didn't list /cart, but may have had 30 requests for it, so it could be second or third.

## Settings

| Setting | Meaning |
|-|-|
| `HOST_TOKENS` | `NAME:TOKEN,...` for every host that should report |
| `OPERATOR_TOKENS` | The same, for those who may ask |
| `--listen HOST:PORT` | Where datagrams arrive |
| `--history 120` | How many finished minutes to keep, up to 1,440 |
| `--paths 1000` | How many paths to keep for each minute, up to 100,000 |

Use random tokens of at least 16 characters, with no spaces. They travel unencrypted, so keep the
server on a network that you trust.

A full minute forgets its weakest paths, and widens their bounds to match. At the default settings
and with every path different, the server took 18 MB for 40-byte paths and 130 MB for the longest.
A question about that whole history tripled those figures, and took up to a quarter of a second.
Both grow with `history` × `paths`, and reports wait while a question is answered.

## Protocol

Each request and each reply is one datagram of text. A minute is Unix time divided by 60, rounded
down. A refusal is `error CODE explanation`, and changes nothing.

| Request | Who | Reply |
|-|-|-|
| `TOKEN report MINUTE TOTAL CUTOFF`, then lines of `COUNT PATH`, then `end` | host | `ok counted MINUTE`, or `ok duplicate MINUTE` |
| `TOKEN top` | operator | The leaders |
| `TOKEN risers` | operator | The same for growth: the latest minutes, less as many before them |
| `TOKEN count PATH` | operator | `count LOWER UPPER PATH` |
| `TOKEN compare PATH PATH` | operator | Both counts, and `order ahead`, `behind` or `overlap` for the first |
| `TOKEN now` | either | `ok now MINUTE`, by the server's clock |

CUTOFF is the largest count that the host left out, or 0 if it left out nothing. A path is up to
1,024 bytes of printable UTF-8 without spaces. A host should escape or shorten any other, or leave
it out and raise its cutoff. It should send a report again, after a random pause, until it gets a
reply.

A question may end with `minutes=N` (5 by default) and `until=MINUTE` (by default, the last finished
minute). `top` and `risers` also take `limit=N` (10 by default, and up to 1,000). In its answer:

- `ok minutes FIRST LAST`, `requests` and `missing` cover the window, or both windows for `risers`.
  `missing` has `HOST:N` for each host that has no report for N of those minutes. **Bounds and
  ranks say nothing about the reports that are missing.**
- A row is `RANK certain|unsure LOWER UPPER PATH`. Rows are sorted by lower bound, but only RANK
  declares an order: `1` is that place, `2-3` is any of those, and `4+` is fourth at best.
- `others LOWER UPPER` bounds each path that has no row.

## What's proved

- For the reports received, every path's true count and true rise lie within the bounds that an
  answer gives it, whether it was listed, cut by a host or forgotten here. This assumes that the
  reports are honest.
- If no minute's reports list more than `paths` different paths, the bounds are exactly what the
  reports allow. That goes for `others` too.
- However much is forgotten, a path's bounds in a row or a `count` are no further apart than the sum
  of the window's cutoffs, plus `requests` / (`paths` + 1). Call that the margin.
- A ranking's rows are different paths that some host listed, in order. They're the strongest of
  those stored, and as many as `limit` allows. If the paths fit, that's the strongest of all that
  were listed. If they don't, the upper bound of `others` is still at most the margin above zero,
  or above the lower bound of the last of `limit` rows.
- Neither `compare` nor a rank puts one path ahead of another whose bounds overlap its own, and a row
  that overlaps nothing is `certain`. Given honest reports, a row's real place is within its rank.
- An answer names every host that has no report for some minute of its window, and no other.
  Its `requests` is the sum of the totals in that window's reports.
- A report is filed under the host whose token it carries, and for the minute that it names. Its
  reply names that minute, and nothing but a counted report changes what's stored.
- A host's first report for a minute that has begun and hasn't expired is counted, and a second
  changes nothing. Neither changes another minute that is less than `history` from the clock.
- Only an operator's token gets an answer. Any other reply is the minute, a receipt or one of the
  fixed refusals, and a stranger's is shorter than its request.
- Between requests, at most `paths` paths, of at most 1,024 bytes, are stored for each of
  `history` + 1 minutes.
- No input makes the server panic, and no sum overflows.

Those proofs start at a parsed request and end at the answer's values. Reading and writing the
text, checking tokens, and the choice of which paths to forget are only tested. The tests compare
the server's replies with made-up true traffic, and test/load.py checks the built server's memory
and its largest sizes.
