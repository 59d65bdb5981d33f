// What's reported of each requirement as a whole: how it started, and what its verdicts add up to.
part of requirements

// What the summary says of one requirement.
pub data Row { name: Text, tally: Tally, is_true_at_start: Bool }

// Returns the positions of the rules whose triggers were true at the first timestamp.
pub fn Requirements.true_at_start(self) -> List<Size> {
  claim @history.leaves_unchecked(@rules(), result)

  var indexes = List<Size>()
  for index, each in @list {
    if each.monitor.is_true_at_start() { indexes.push(index) }
  }

  indexes
}

// The requirements that were never exercised are listed last.
pub fn Requirements.summary(self) -> List<Row> {
  claim is_summary(result, @rules(), @history, @found)

  rows = @list.map(each => Row {
    name: each.rule.name,
    tally: each.monitor.tally(),
    is_true_at_start: each.monitor.is_true_at_start(),
  })

  prove every i in 0..rows.size { rows[i].tally.sums_up(verdicts_for(i, @found)) } by {
    finds_each_verdict_once(self, i)
  }

  // These steps make the proof quicker. Adding a rule's openings leaves its first sample alone.
  prove every i, row in rows {
    row.is_true_at_start == @history.is_true_at_start(@list[i].rule)
  }

  prove are_rows_for(rows, @rules(), @history, @found)

  rows.filter(row => row.tally.status() != :unexercised)
    + rows.filter(row => row.tally.status() == :unexercised)
}
