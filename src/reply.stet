// Writes replies. Each is one datagram of text, so an answer can't arrive without its missing
// hosts.
import ./answer { Answer }
import ./bounds { Entry }
import ./collector { Absence, Receipt, max_window }
import ./ranking { Rank, Ranking }
import ./refusal { Refusal }

const max_datagram_size = 65_507

// The part of a datagram that is set aside for naming missing hosts. The rest holds 15 of the
// longest rows and the other lines, where `conflicts` may have three names of 255 bytes.
const max_missing_size = 48_000

// This is shorter than any request that gets it, so forging a sender can't amplify a flood.
pub const bad_token = "error bad_token\n"

// Whether an answer has room to name all of these hosts as missing from the longest window.
pub fn can_name(hosts: [Text]) -> Bool {
  hosts.map(host => " {host}:{max_window}").join("").size <= max_missing_size
}

pub fn refused(refusal: Refusal) -> Text { "error {refusal.name} {refusal.explanation}\n" }

pub fn now(minute: Int) -> Text { "ok now {minute}\n" }

pub fn received(receipt: Receipt, minute: Int) -> Text { "ok {receipt.name} {minute}\n" }

pub fn answered(found: Answer) -> Text fails Refusal {
  var text = "ok minutes {found.window.first} {found.window.end - 1}\n"
  text.add("requests {found.requests}\nmissing")
  for absence in found.missing { text.add(" {absence.host}:{absence.minutes}") }
  text.add("\n{conflicts_line(found.missing)}")
  if found.hosts is some(chosen) { text.add("hosts {chosen}\n") }
  if found.pairs is some(pairs) { text.add("pairs {pairs.used} {pairs.possible}\n") }

  match found.findings {
    :count(entry) => text.add(entry_line("count", entry))
    :section(entry) => text.add(entry_line("section", entry))
    :compare(left, right, order) => {
      text.add("{entry_line("count", left)}{entry_line("count", right)}order {order.name}\n")
    }
    :top(ranked) | :risers(ranked) | :where(ranked) => text.add(ranking_lines(ranked))
  }

  text.add("end\n")
  if text.size > max_datagram_size { fail :too_large }
  text
}

fn conflicts_line(missing: [Absence]) -> Text {
  concerned = missing.filter(absence => absence.conflicts > 0)
  if concerned.is_empty() { return "" }
  names = concerned.first_items(3).map(absence => absence.host).join(" ")
  "conflicts {concerned.sum(absence => i128(absence.conflicts))} {names}\n"
}

fn entry_line(label: Str, entry: Entry) -> Text {
  "{label} {entry.bounds.lower} {entry.bounds.upper} {entry.name}\n"
}

fn ranking_lines(ranked: Ranking) -> Text {
  rows = ranked.leaders.map(leader => entry_line(rank_label(ranked.rank(leader.bounds)), leader))
  "{rows.join("")}others {ranked.others.lower} {ranked.others.upper}\n"
}

fn rank_label(rank: Rank) -> Text {
  worst = rank.worst else return "{rank.best}+ unsure"
  if worst == rank.best { "{worst} certain" } else { "{rank.best}-{worst} unsure" }
}
