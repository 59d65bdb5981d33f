// The terms that a run's claims use. Nothing here runs.
part of run

// The run hasn't ended, and its rules have come as far as its stream has.
pub spec fn Run.is_open(self) -> Bool {
  past: History = @requirements.history
  not past.is_over and match @position {
    :not_started => identical(past, History {})
    :gathering(now) => past.now == now and not past.is_now_observed
    :judged(now) => past.now == now and past.is_now_observed
  }
}
