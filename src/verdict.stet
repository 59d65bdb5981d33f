// What became of each obligation, and what those verdicts add up to for a requirement.
import ./nanos { Nanos }

pub type Grade = pass | failure | cancelled | undecided

pub table Outcome | grade: Grade {
  responded       | :pass       // The response came in time, and didn't have to hold.
  held            | :pass       // It came in time, and held for long enough.
  released        | :pass       // It came in time, and held until the release.
  missed          | :failure    // The deadline passed with no response.
  dropped         | :failure    // It came in time, but didn't hold.
  excused         | :cancelled  // The excuse was true while it was open.
  waiting         | :undecided  // There's no response yet, but there's still time.
  holding         | :undecided  // It came in time, and has held so far.
}

pub data Verdict {
  number: Int,  // 1 for a requirement's first obligation, and so on
  outcome: Outcome,
  at: Int,        // the moment that decided it, or the end of the stream
  opened: Nanos,  // when the obligation opened, which a reply calls `trigger`
  deadline: Int,
  responded: Nanos?,
}

// How long before its deadline the response came.
pub fn Verdict.spare(self) -> Int? { @deadline - try @responded }

// How much has to be known about a verdict's moment before the verdict can be given. Verdicts for
// the same moment are sent in this order, which is the only one that never holds any of them back.
pub type Stage = before_changes | after_changes | stream_end

pub fn Verdict.stage(self) -> Stage {
  if @outcome.grade is :undecided { return :stream_end }
  has_run_out = @outcome is :held and @responded != @at
  if has_run_out { :before_changes } else { :after_changes }
}

pub type Status = passed | failed | undecided | unexercised

pub type Count = Int where it >= 0

pub data Tally {
  passes: Count = 0,
  failures: Count = 0,
  undecided: Count = 0,
  cancelled: Count = 0,
  least_spare: Int? = none,
}

pub fn Tally.total(self) -> Int { @passes + @failures + @undecided + @cancelled }

// It counts just these verdicts, and has the least of their times to spare.
pub spec fn Tally.sums_up(self, verdicts: [Verdict]) -> Bool {
  opaque
  @passes == verdicts.count(each => each.outcome.grade == :pass)
    and @failures == verdicts.count(each => each.outcome.grade == :failure)
    and @undecided == verdicts.count(each => each.outcome.grade == :undecided)
    and @cancelled == verdicts.count(each => each.outcome.grade == :cancelled)
    and if @least_spare is some(least) {
      (any each in verdicts {
        each.responded is some(time) and least == each.deadline - time
      })
        and every each in verdicts {
          if each.responded is some(time) { least <= each.deadline - time }
        }
    } else {
      every each in verdicts { each.responded is none }
    }
}

pub fn Tally.add(edit self, verdict: Verdict) {
  match verdict.outcome.grade {
    :pass => @passes += 1
    :failure => @failures += 1
    :cancelled => @cancelled += 1
    :undecided => @undecided += 1
  }

  if verdict.spare() is some(spare) { @least_spare = min(spare, @least_spare else spare) }
}

// A requirement is only as good as its worst verdict. One that was cancelled tested nothing.
pub fn Tally.status(self) -> Status {
  claim (result == :passed) == (@passes > 0 and @failures == 0 and @undecided == 0)
  claim (result == :failed) == (@failures > 0)
  claim (result == :unexercised) == (@passes + @failures + @undecided == 0)

  if @failures > 0 { return :failed }
  if @undecided > 0 { return :undecided }
  if @passes > 0 { :passed } else { :unexercised }
}
