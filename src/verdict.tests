fn tally_of(outcomes: [Outcome]) -> Tally {
  var tally = Tally {}
  for index, outcome in outcomes {
    tally.add(Verdict {
      number: index + 1,
      outcome,
      at: 0,
      opened: 0,
      deadline: 0,
      responded: none,
    })
  }

  tally
}

expect tally_of([]).status() == :unexercised
expect tally_of([:responded, :held, :released]).status() == :passed
expect tally_of([:held, each(Outcome.waiting, :holding)]).status() == :undecided
expect tally_of([:held, each(Outcome.missed, :dropped), :waiting]).status() == :failed
expect tally_of([:excused, :excused]).status() == :unexercised
expect tally_of([:excused, :held]).status() == :passed

test "a tally keeps the closest call, among the responses that came" {
  var tally = Tally {}
  responses: List<Nanos?> = [10, 45, none, 20]
  for responded in responses {
    outcome: Outcome = if responded is none { :missed } else { :responded }
    tally.add(Verdict { number: 1, outcome, at: 50, opened: 0, deadline: 50, responded })
  }

  expect tally == Tally { passes: 3, failures: 1, undecided: 0, least_spare: 5 }
}
