// Cuts a report down to the host's own list.
part of summary

// It has the report's total, and the counts of its `limit` busiest paths. Ties go to the first
// path. The ceiling is the larger of the report's cutoff and the highest count that was dropped.
pub spec fn Summary.is_busiest_of(self, report: Report, limit: Int) -> Bool {
  opaque

  @total == report.total
    and @size() == min(limit, report.counts.size)
    and (every path, tally in @tallies {
      report.counts.get(path) == tally.lower and @upper(path) == tally.lower
    })
    and (every dropped, count in report.counts {
      @keeps(dropped)
        or (count <= @ceiling and every path, tally in @tallies {
          tally.lower > count or (tally.lower == count and path < dropped)
        })
    })
    and @ceiling >= report.cutoff
    and (@ceiling == report.cutoff
      or any dropped, count in report.counts { not @keeps(dropped) and @ceiling == count })
}

// Cutting a report down only widens its bounds.
pub proof fn busiest_covers_report(list: Summary, report: Report, limit: Int) {
  require list.is_busiest_of(report, limit)
  claim every path: Text {
    list.lower(path) <= report.least(path) and report.most(path) <= list.upper(path)
  }
}

// A host's own list, which is its report cut down to `limit` paths.
pub fn Summary.of_busiest(report: Report, limit: Size) -> Summary {
  claim result.is_busiest_of(report, limit)

  var entries = report.counts.entry_list()
  kept = min(limit, entries.size)
  sort_first(edit entries, kept + 1, (a, b) => (b.value, a.key[..]) < (a.value, b.key[..]))
  ceiling = max(report.cutoff, entries.get(kept)?.value else 0)

  prove entries.all_distinct(entry => entry.key)
  prove every entry in entries { report.counts.get(entry.key) == entry.value }
  prove every path, count in report.counts {
    any entry in entries { entry.key == path and entry.value == count }
  }

  prove every at in kept..entries.size {
    entries[at].value <= ceiling and every above in 0..kept {
      entries[above].value > entries[at].value
        or (entries[above].value == entries[at].value and entries[above].key < entries[at].key)
    }
  }

  var tallies = Map<Text, Tally>()
  tallies.reserve(kept)
  for at in 0..kept {
    invariant tallies.size == at
    invariant lowers_of(tallies) == entries[..at].sum(entry => entry.value)
    invariant every done in 0..at { tallies.has(entries[done].key) }
    invariant every path, tally in tallies {
      any done in 0..at {
        entries[done].key == path
          and tally.lower == entries[done].value
          and tally.surplus == tally.lower - ceiling
          and tally.lead == tally.lower
      }
    }

    entry = entries[at]
    tallies[entry.key] = Tally {
      lower: entry.value,
      surplus: entry.value - ceiling,
      lead: entry.value,
    }
  }

  prove every at in kept..entries.size { not tallies.has(entries[at].key) }
  Summary { total: report.total, ceiling, cutoffs: proof_only(ceiling), tallies }
}
