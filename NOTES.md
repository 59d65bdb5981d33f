# Notes

## Rules that must always hold
1. A pass or a failure is what the signals really showed. A response exactly at its deadline passes.
2. Every trigger that rose and lasted long enough gets exactly one verdict, however many obligations
   overlap, and no shorter one gets any.
3. I get each verdict as soon as the evidence settles it, and never before.
4. Changes with the same timestamp are judged together, in whatever order or lines they arrive.
5. What's still open when the stream ends is undecided, and never a pass or a failure.
6. A requirement that was never triggered, or has only cancelled verdicts, is never `passed`.
7. Another bench on the same server can't change my verdicts.
8. I never get a verdict from a run where a bare word in a rule is also a signal that a rule or the
   first timestamp names, or is in an `alias` line.
9. I'm told of every rule whose trigger was true at the start, and of no other.
10. An obligation is only cancelled if its excuse was true while it was open.
11. Once the stream has started, an extra `sync`, or a timestamp that changes nothing, never changes
    a `done` run's verdicts, their values or their order, so long as the run ends at the same time.
12. A change that's sent under an alias goes to its signal, and to no other.

## Other rules
These are the ones that neither SPEC.md nor README.md gives.

### Verdicts
- A hold starts at the first response from the opening on. So a response that's already true counts
  from the opening, and one that flickers gets no second try. Exactly the stated length is enough.
- One response answers every obligation of its rule that's waiting.
- A release counts from the opening's own moment on, and doesn't cancel a response that's still owed.
  After a 10 ms tap on the switch, the lamp still has to light in time. It just needn't stay on.
- Verdicts come in order of their `at`. For the same `at`, the `held` ones come first (except with
  `for 0ms`), since no change at that moment can affect them. Then come the other passes, the
  failures and the cancelled, as one group, and last the undecided. Each group is in the order of
  its rules, and then of their openings.
- A `held` verdict shows the values from the hold's last instant, without any change that came
  exactly at its end.
- `least_spare` covers every response that came in time, even one that was then dropped. But a
  requirement with only cancelled verdicts shows none.

### Timestamps and values
- If one timestamp gives a signal two values, the later one counts, and no rule sees the earlier.
- The time of a `sync` or an `end` is a timestamp too, so one that comes before the starting values
  aborts the run.
- If an opening between timestamps is one too many for the limit on open obligations, the run is
  aborted at that moment, as if the bench had sent a `sync` for it.
- Whole numbers are compared and shown exactly. So is any number beyond ±2^53, which can have up to
  309 significant digits. The rest are rounded to 64-bit floats, so `0.10000000000000001` is `0.1`.

### Bad lines
- Two rules in a run can't have the same name.
- A signal that no rule names still needs a well-formed name and value, so `vin=1HG` is a bad line.
- A last line with no line ending may have been cut short, so it isn't read, even if it's `end`.
- A line with several faults gets one error. A misplaced `#` comes first, wherever it is, then any
  other error with a column, and a bare word's clash comes last. In between, the order for a rule is
  that it's late, its name is taken, it's over the limit, or it names an alias. For an alias, it's
  that it's late, its name is taken, its name is a signal, or its signal is an alias.

### Connections
- A bench that stalls for a minute in the middle of a line gets an aborted report. One that reads
  nothing for a minute while replies wait, or whose run outgrows its memory, is cut off without one.
- A shutdown aborts a run at its next line, even if more lines or an `end` are waiting to be read.
  The bench then has about three seconds to read its replies, before it may be cut off.
- The server has a place for about one bench for each 128 MiB of its memory, and one host may take
  them all. A newcomer then gets `error the server is full`, or replaces a connection that has sent
  no line. It never replaces any other, even one whose run is over.
