# Busiest Names Across the Fleet

This server tells a site's operators which paths are the busiest across all of its hosts, which are
rising fastest, and how sure they can be of that.

Every minute, each host sends the server a *report* over UDP. A report has the host's total number
of requests, a list of its busiest paths with their counts, and a *cutoff*, which is the largest
count that it left out. The server merges the reports in fixed memory. A path that is moderately
busy everywhere may be on few lists, so every count comes with a lower and an upper bound, and every
answer names the hosts that failed to report.

## Try it

Build the server, and start it with three hosts and one operator, who each have a token:

    stet build
    export HOST_TOKENS=web1:web1-0123456789ab,web2:web2-0123456789ab,web3:web3-0123456789ab
    export OPERATOR_TOKENS=ann:ann-0123456789abc
    tmp/main --listen 127.0.0.1:9000

Then, in another bash, send reports for two of the hosts and ask for the leaders. web1 says that it
had 1,000 requests in the last minute, and left out no path that had more than 40.

    send() {
      { printf "$1" | dd bs=65507 iflag=fullblock status=none >&3
        timeout 2 dd bs=65507 count=1 status=none <&3; } 3<>/dev/udp/127.0.0.1/9000
    }
    minute=$(( $(date +%s) / 60 - 1 ))
    send "web1-0123456789ab report $minute 1000 40\n500 /home\n200 /cart\n120 /search\n45 /help\nend"
    send "web2-0123456789ab report $minute 800 30\n400 /home\n100 /search\nend"
    send "ann-0123456789abc top minutes=1 until=$minute"

The last of those prints this, with your own minute:

    ok minutes 29989860 29989860
    requests 1800
    missing web3:1
    1 certain 900 900 /home
    2-3 unsure 220 220 /search
    2-3 unsure 200 230 /cart
    4+ unsure 45 75 /help
    others 0 70
    end

web2 didn't list /cart, but may have had 30 requests for it, so it could be second or third. web3
sent nothing, so it's named as missing, and its traffic isn't counted.

## What you can rely on

These are proved, for the reports that the server has counted and still holds:

- If the hosts report honestly, a path's true count lies within its bounds.
- One path is put ahead of another only when their bounds don't overlap.
- Each answer names the hosts that failed to report for one of its minutes.
- A report that arrives twice is counted once.
- The number of paths that are stored has a fixed limit, and no datagram makes the server panic. A
  large ranking can still run it out of memory.

Reading the text of a report, printing an answer, the network, the settings, and the real time and
memory are only tested. [What's proved](#whats-proved) and [What's only tested](#whats-only-tested)
have the full lists.

## Protocol

Each request and each reply is one datagram of text. A minute is Unix time divided by 60, rounded
down. A refusal is `error CODE explanation`, and changes nothing.

| Request | Who | Reply |
|-|-|-|
| `TOKEN report MINUTE TOTAL CUTOFF`, then lines of `COUNT PATH`, then `end` | host | `ok counted MINUTE`, `ok duplicate MINUTE` or `ok conflict MINUTE` |
| `TOKEN top` | operator | The leaders |
| `TOKEN risers` | operator | The same for growth: the latest minutes, less as many before them |
| `TOKEN count PATH` | operator | `count LOWER UPPER PATH` |
| `TOKEN section PREFIX` | operator | `section LOWER UPPER PREFIX`, for all the paths that start with PREFIX together |
| `TOKEN compare PATH PATH` | operator | Both counts, and `order ahead`, `behind` or `overlap` for the first |
| `TOKEN where PATH` | operator | The hosts, ranked by their requests for that path |
| `TOKEN now` | either | `ok now MINUTE`, by the server's clock |

### Reports

TOTAL counts all of the host's requests in that minute, and may be up to 10,000,000,000. CUTOFF is
the largest count that the host left out, or 0 if it left out nothing. A report is refused whole if
it lists a path twice, if its counts and its cutoff add up to more than its total, or if it leaves
requests out and has a cutoff of 0.

A host that served nothing still has to report, with a total of 0, or it's named as missing. Reports
are taken in any order, for any minute in the history and for the current one. A host should send a
report again, after a random pause, until it gets a reply.

A path is up to 1,024 bytes of UTF-8, without the characters that are listed under Paths below. A
host should escape or shorten any other before it counts requests, or leave it out and raise its
cutoff.

Only a host's first report for a minute is counted. A later one is a `duplicate`, and changes
nothing, if it has the same total, cutoff, paths and counts, in any order and with any spacing. Any
other is a `conflict`, as when two machines share a token or a host restarts in mid-minute. The
first report stands, but that host's minute is in conflict for as long as the minute is kept.
Reports are compared by a 64-bit fingerprint, so the odds that a different one passes as a duplicate
by chance are 1 in 2^64, or about 18 billion billion. A host could craft such a pair on purpose.

### Questions

A question is one line, and may end with options:

| Option | For | Meaning |
|-|-|-|
| `minutes=N` | all | The window has N minutes, or 5 by default. `risers` compares two such windows. |
| `until=MINUTE` | all | The window ends with this minute. The defaults are below. |
| `limit=N` | `top`, `risers`, `where` | There are at most N rows. N is 10 by default, and up to 1,000. |
| `hosts=LIST` | all | The answer covers only some hosts. |
| `paired=yes` | `risers` | A report is used only if its partner in the other window is too. |

Without `until`, a window ends with the last finished minute, except that `risers` without
`paired=yes` ends one minute sooner if the history has room. That's because hosts are usually still
reporting the last finished minute, and the server can't tell a late host from a dead one. There's
no room for `risers minutes=60` at the default settings, for instance. A report that is late for a
minute of the window can cause a false fall, and its host is named as missing.

`where`, `hosts=` and `paired=yes` need the server's `--host-paths` setting.

- `hosts=LIST` makes any question cover only some hosts, as in `top hosts=eu*,us1`. An item is a
  name, or a prefix and then `*`. An empty one is `bad_arguments`, and one that matches no host is
  `unknown_host`.
- `paired=yes` makes `risers` compare like with like. Each minute of the earlier window is paired
  with the one that is `minutes` later, and a host's two reports are used only if both were counted
  and neither is in conflict. `requests`, rows and bounds then cover only the reports that are used,
  while `missing` and `conflicts` stay as they were.

### Answers

An answer begins with `ok minutes` and ends with `end`. One of over 65,507 bytes is refused as
`too_large`, but a limit of 15 or less always fits.

- `ok minutes FIRST LAST`, `requests` and `missing` cover the window, or both windows for `risers`.
  `missing` has `HOST:N` for each host that has no report, or is in conflict, for N of those
  minutes. **Bounds and ranks say nothing about the reports that are missing or weren't counted.**
  So a path can seem to have risen, even with a `certain` rank, just because some hosts' earlier
  reports are missing, or to have fallen because later ones are. `paired=yes` prevents both.
- `conflicts N HOST...` comes next, if those minutes have any. N counts the pairs of a host and a
  minute that are in conflict. The first three of those hosts are named, in the order of `missing`.
- `hosts N` comes next if there was a `hosts=`, and says how many were chosen.
- `pairs USED POSSIBLE` comes next with `paired=yes`. POSSIBLE is the chosen hosts × `minutes`.
- A row is `RANK certain|unsure LOWER UPPER PATH`. Rows are sorted by lower bound, but only RANK
  declares an order: `1` is that place, `2-3` is any of those, and `4+` is fourth at best.
- `others LOWER UPPER` bounds each path that has no row.
- In `where`, a row ends with a host, and one with no counted report in the window isn't ranked.
  `others 0 UPPER` has the highest upper bound of the hosts that `limit` left out, or 0.

### Paths

A path may have any Unicode character but these, which are refused:

| Characters | What they are |
|-|-|
| U+0000 to U+001F | Control characters, including tabs and line endings |
| U+0020 | The space |
| U+007F to U+009F | More control characters |
| U+061C | A direction mark |
| U+200E to U+200F | Direction marks |
| U+2028 to U+2029 | The line and paragraph separators |
| U+202A to U+202E | Direction embeddings and overrides |
| U+2066 to U+2069 | Direction isolates |
| U+10FE80 to U+10FEFF | Private-use characters that stand for bytes that aren't UTF-8 |

One of these in a path gets the whole report refused, as `bad_path`, and so do bytes that aren't
UTF-8. But a space, tab, form feed, carriage return or line feed ends a path. So inside one it's
usually `bad_list`, and at either end it may just be taken for spacing.

Paths are compared byte for byte, so **paths that look alike are still different.** /home, /home
with a no-break space (U+00A0) after it, and /home with a zero-width space (U+200B) get three rows
that all read /home. The same goes for the two ways to write é, and for letters of different
alphabets.

A host meets neither trouble if it escapes each URL before it counts requests. Write each byte that
isn't from `!` to `~` (0x21 to 0x7E), and each `%`, as `%` and two capital hex digits. Then a path
is all visible ASCII, and different URLs stay different. The one with the zero-width space becomes
`/home%E2%80%8B`. In Python, where `url` is bytes, that's:

    urllib.parse.quote(url, safe=string.punctuation.replace("%", ""))

The limit of 1,024 bytes applies after escaping. All hosts should escape alike, and operators ask
about the escaped path.

### Sections

PREFIX has the form of a path, and is compared byte for byte with no character special. So `/api`
takes in /api and /apiary, and `/api/` takes in neither. A prefix that matches nothing isn't an
error. `section` has `count`'s options, refusals and first lines.

LOWER is the sum of the lower bounds that `count` gives for the section's paths. UPPER is
`requests`, less the lower bounds of all other paths. A cutoff doesn't say how many paths were left
out, so any request that a host didn't list, or whose path wasn't kept here, may be in the section.
If a host had 100 requests, and listed 30 for /api/users and 20 for /home, `section /api/` is from
30 to 80 and `section /shop/` from 0 to 50, however low its cutoff. All sections' bounds are equally
far apart for the same options. Longer lists narrow them, if `--paths` has room for those, or
`--host-paths` with `hosts=`.

## Running the server

| Setting | Meaning |
|-|-|
| `HOST_TOKENS` | `NAME:TOKEN,...` for every host that should report |
| `OPERATOR_TOKENS` | The same, for those who may ask |
| `--listen HOST:PORT` | Where datagrams arrive |
| `--history 120` | How many finished minutes to keep, up to 1,440 |
| `--paths 1000` | How many paths to keep for each minute, up to 100,000 |
| `--host-paths 0` | How many paths to keep from each host's own report, up to 1,000 |

Nothing is saved, so a restart loses the whole history.

### Tokens and the fleet

The hosts that have tokens are the fleet. The server doesn't start unless one answer can name them
all. That allows 48,000 bytes, at 6 more than its name for each host, or 3,000 hosts with 10-byte
names. A name can have at most 255 bytes.

Use random tokens of at least 16 bytes, with no spaces or colons, or the server won't start. They
travel unencrypted, so keep the server on a network that you trust. This makes a token of 22
characters, from 16 random bytes:

    head -c 16 /dev/urandom | base64 | tr '+/' '-_' | tr -d =

Linux limits each environment variable to 128 KiB (131,072 bytes, with the usual 4 KiB pages), which
includes its name, the `=` and a closing byte. That leaves 131,059 bytes for `HOST_TOKENS`, and
131,055 for `OPERATOR_TOKENS`. With any more, launching fails with "Argument list too long". Each
caller takes its name, its token and 2 more bytes, or 6 in JSON. So 3,000 hosts with 10-byte names
take 102,000 bytes with that command's tokens, but don't fit with tokens of 32 hex digits.

### Choosing `--paths`

A full minute forgets paths that were listed little, and widens their bounds to match. A path's
LOWER, in `count` or in its row of `top`, is at most `requests` / (`--paths` + 1) below the sum of
the counts that were listed for it in the window. That holds whatever the cutoffs are, and in
whatever order the reports arrive. With the default `--paths`, it's under 0.1% of `requests`.

### Memory and time

At the default settings and with every path different, the server took 27 MB for 40-byte paths and
133 MB for the longest. `top` or `risers` over that whole history doubled or tripled those figures,
and took up to a quarter of a second. Both grow with the window's minutes × `paths`: two hours of
100,000 paths took 12 seconds. Nothing limits a ranking's time or memory. Reports wait meanwhile,
and if the server runs out of memory, the whole history is lost.

`count` and `compare` are quick at any size. A report of 1,000 paths took 1 ms, and 5 ms with
`--paths 100000`. Each host also takes 9 bytes a minute, which is 39 MB for 3,000 hosts over a day.

`section` reads every stored path of its window, whatever the prefix, but merges nothing and takes
no more memory. Over two hours at the default settings it took 1 ms, or 15 ms with the longest
paths. Two hours of 100,000 paths took 0.13 s.

The server does one thing at a time. About 1 MB of datagrams can wait their turn, and any more are
lost. So hosts should spread their reports over the minute, and have to send them again.

### Choosing `--host-paths`

`hosts=`, `paired=yes` and `where` are answered from the hosts' own lists alone. With
`--host-paths N`, a counted report's list has its total and its N busiest paths, and a tie goes to
the first in byte order. Its cutoff is the larger of the report's and the highest count dropped.
`--paths` doesn't affect these lists, and N affects no other answer. If N is 0, no list is kept, and
those three are refused as `not_kept`.

The lists take up to about hosts × (`history` + 1) × (110 + N × (100 + a path's length)) bytes.
They get there only as the history fills, so work it out before you start. These were measured with
40-byte paths, and the questions were about every host and nearly all of those minutes:

| Hosts | Minutes | N | Whole server | `count`, `where` | `section` | `top`, `risers` |
|-|-|-|-|-|-|-|
| 40 | 110 | 100 | 80 MB | 1 ms | 8 ms | 10 ms |
| 40 | 110 | 1,000 | 540 MB | 2 ms | 40 ms | 0.2 s |
| 3,000 | 1,400 | 1 | 980 MB | 0.3 s, 0.7 s | 0.3 s | 0.3 s |

- `count`, `compare` and `where` take time in proportion to the chosen hosts × the minutes, and
  `section`, `top` and `risers` to that × N. Reports wait meanwhile.
- A question borrows 16 bytes or more for each list that it uses. A ranking of paths also needs room
  for each different one. With every path different, the first row's took 0.2 s and 100 MB more.
- A report of 1,000 paths took a third longer with N at 100, and three quarters longer at 1,000.
- Each item of `hosts=` is compared with each name. Naming 3,000 hosts took 20 ms, and a datagram
  full of items took 1.2 s with 6,000 hosts.

Choose the largest N that you have memory for, but no more than the paths that a host reports, where
nothing is dropped. A path that isn't among a host's N busiest is known only to be between 0 and
that list's cutoff. So N should be well above the `limit` that you use, and should reach down to the
smallest surge that you want to find. If `top hosts=*` has much wider bounds than `top`, raise it.

## What's proved

These are about the reports that the server has counted and still holds. So a *true count* leaves
out the traffic in any other report: one that is missing, came second in a conflict, or was lost to
a restart or a jump in the clock (see NOTES.md).

- A report is *honest* if its counts and its cutoff are true of the minute that it names. That takes
  a clock that is right.
- The paths *fit* if no minute of the window had more than `--paths` different ones listed, so that
  none was forgotten.
- The *allowance* for forgetting is `requests` / (`--paths` + 1), and the *margin* is that plus the
  sum of the window's cutoffs.
- With `hosts=`, `paired=yes` or `where`, the paths always fit, but the listed counts and the
  cutoffs are those of the hosts' own lists, as cut down to `--host-paths`.

### The paths in `count`, `compare`, `top` and `risers`

- If the reports are honest, every path's true count or rise lies within its bounds, whether it was
  listed, cut by a host or forgotten here, and every row's true place is within its rank.
- Rows are different paths that some host listed, sorted by lower bound.
- If the paths fit, all bounds are exactly what the reports allow, including `others`. The rows are
  then the listed paths with the highest lower bounds, and as many as `limit` allows.
- If they don't fit, the rows are picked in the same way from the paths that were kept.
- Whatever the cutoffs, a lower bound in `count`, `compare` or `top` is at most the allowance below
  what was listed for its path. If more than the allowance was listed for a path, it has a row in
  `top`, unless there are `limit` rows and each one's lower bound is at most the allowance below
  that.
- Fit or not, the bounds of each path that is shown are at most the margin apart. The upper bound of
  `others` is at most the margin above zero, or above the lower bound of the last of `limit` rows.
- Neither `compare` nor a rank puts one path ahead of another whose bounds overlap its own.
  Otherwise `compare` gives the order. A row is `certain` if it overlaps no other row and is ahead
  of `others`.

### Every answer

- `missing` names each host that has no report, or is in conflict, for some minute of the window,
  and no other. Each of their conflicts in that window is counted once. With `hosts=`, this covers
  only the chosen hosts.
- `requests` is the sum of the totals in the reports that it uses. Without `hosts=` or `paired=yes`,
  those are all of the window's.

### `risers` without `until` or `paired=yes`

- It's refused for its window only if that wouldn't fit by ending at the last finished minute.
- If the history is longer than its two windows, and every host has reported each minute of it
  before the last finished one with no conflict, no host is missing.

### A section's bounds

- LOWER is the sum of the lower bounds that `count` gives for its paths, with the same options.
- If the reports are honest, and no total is below what its host really served, the bounds hold the
  section's true count, however many of its paths were cut by a host or forgotten here.
- They're in order and between 0 and `requests`, but may be more than the margin apart. If the paths
  fit, LOWER is exactly the requests that were listed in the section, and UPPER is `requests` less
  those that were listed outside it.

### Answers from the hosts' own lists

- Each list is its host's counted report, cut down as described above.
- The chosen hosts are exactly those that an item matches. An answer uses each of their lists in its
  window once, and no other host's. With `paired=yes`, it uses exactly the pairs described above.
  `hosts` and `pairs` have the right numbers.
- If the reports are honest, and each host's traffic is the same in both windows, minute for minute,
  then `risers paired=yes` has 0 within all its bounds, whichever reports were lost.
- Each row of `where` is a different chosen host that reported, with exactly the bounds that its
  lists allow. Those hold its true count if its reports are honest.
- Those rows are sorted by lower bound, and their ranks follow the rules for overlaps above. A host
  that reported is left out only if there are `limit` rows whose lower bounds are at least as high.
  `others` has the highest upper bound of those hosts.

### Every datagram

- Once a host's report has been read as valid, it's filed under the host whose token it carries, for
  the minute that it names, unless that minute hasn't begun or has expired. The reply names that
  minute.
- A host's first report for a minute is counted. A later one is a conflict exactly if its
  fingerprint differs, and the same report always has the same fingerprint.
- A conflict marks that host's minute and changes no count. Nothing but a first report or a conflict
  changes what's stored.
- Of the minutes that are less than `history` from the clock's, a report changes only its own, and
  clears no conflict.
- An operator's question is read if it's well formed, and only then. It may name any path that a
  host can report. It's read with exactly the command, the paths and the options that it gives, and
  the defaults above for the rest. Any answer is about those paths and that window.
- If its first word is a token that the server recognizes, it gets a reply.
- Only an operator's token gets an answer. Any other reply is the minute, a receipt or one of the
  fixed refusals, and a stranger's is shorter than its request.
- Afterwards, at most `paths` paths, of at most 1,024 bytes, are stored for each of `history` + 1
  minutes, and at most `host-paths` more for each host in each of them.
- It doesn't make the server panic, and no sum overflows. But the server can still run out of
  memory, as on a large `top` or `risers`.

## What's only tested

These are tested, and not proved:

- Reading a report: that a valid one is accepted, and that its list and counts are read correctly.
  Its numbers and paths are checked as it arrives.
- Which characters a path may have. test/readme.py tries every one against the table above, and
  tries the way to escape a URL.
- That different reports have different fingerprints.
- Printing an answer, including its ranks and its `conflicts` line.
- That an answer is refused as `too_large` only if it doesn't fit, and a limit of 15 always fits.
- That a refusal gives the right reason.
- Receiving each datagram, and sending each reply to whoever asked.
- Which of several rows with the same lower bound `limit` leaves out.
- Which paths a full minute forgets, among those that the allowance lets it.
- That `--host-paths` changes no other answer where paths had to be forgotten.
- Reading the settings and the clock, and that 3,000 hosts can have the suggested tokens.
- That every token in the settings is recognized, and that each host is in the fleet once, which
  `missing` and `where` rely on.
- That the choice of refusal tells a host or a stranger nothing about the counts.
- The memory and the time that the process really takes, and the largest sizes, in test/load.py.

src/scenes/traffic.tests also runs the server on made-up traffic while its clock jumps both ways,
and checks every kind of answer against the plain model in src/model.tests.
