import ./number

fn line_for(verdict: Verdict) -> Text {
  var signals = Signals()
  signals.set(
    signals.find_or_add("volts", :number),
    :number(number.parse("12.5") else panic("a number")),
  )
  signals.set(signals.find_or_add("horn", :word), :word("off"))
  signals.set(signals.find_or_add("lamp", :word), :word("on"))
  verdict_line("lit", verdict, [2, 0], signals)
}

const missed = Verdict {
  number: 2,
  outcome: :missed,
  at: 3_000_000,
  opened: 1_000_000,
  deadline: 3_000_000,
  responded: none,
}

expect line_for(missed) == "fail lit 2 missed at=3ms trigger=1ms deadline=3ms | lamp=on volts=12.5"

expect line_for(Verdict { ..missed, outcome: :held, at: 9_000_000, responded: 2_750_000 })
  == "pass lit 2 held at=9ms trigger=1ms deadline=3ms response=2.75ms spare=0.25ms | lamp=on volts=12.5"

expect requirement_line("lit", Tally {}, false) == "requirement lit unexercised"

expect requirement_line(
  "lit",
  Tally { passes: 3, failures: 2, undecided: 1, least_spare: 0 },
  false,
) == "requirement lit failed pass=3 fail=2 undecided=1 least_spare=0ms"

expect requirement_line("lit", Tally { cancelled: 2, least_spare: 0 }, true)
  == "requirement lit unexercised cancelled=2 true_at_start"

expect last_line(:done, [:passed, :unexercised, :passed])
  == "done passed=2 failed=0 undecided=0 unexercised=1"
