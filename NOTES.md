# Notes

## Open questions
- Should a bench lose its place five minutes after its run, even if it's still reading a long
  report? One of 100,000 verdicts takes over eight minutes at 200 replies a second. For now it gets
  them all, and its time only starts once the last reply has been sent.

## Rules that must always hold
1. A pass or a failure is what the signals really showed. A response exactly at its deadline passes.
2. Every trigger that rose and lasted long enough gets exactly one verdict, however many obligations
   overlap, and no shorter one gets any.
3. I get each verdict as soon as the evidence settles it, and never before.
4. Changes with the same timestamp are judged together, in whatever order or lines they arrive.
5. What's still open when the stream ends is undecided, and never a pass or a failure.
6. A requirement that was never triggered, or has only cancelled verdicts, is never `passed`.
7. Another bench on the same server can't change my verdicts.
8. I never get a verdict from a run where a bare word in a rule is also a signal that a rule or the
   first timestamp names, or is in an `alias` line.
9. I'm told of every rule whose trigger was true at the start, and of no other.
10. An obligation is only cancelled if its excuse was true while it was open.
11. Once the stream has started, an extra `sync`, or a timestamp that changes nothing, never changes
    a `done` run's verdicts, their values or their order, so long as the run ends at the same time.
12. A change that's sent under an alias goes to its signal, and to no other.

## Other rules
- A trigger that's already true at the first timestamp opens no obligation, since nobody saw it
  happen. Its rule gets an `unchecked` line and a mark in the summary, and neither is a verdict.
- A release doesn't cancel a response that's still owed. After a 10 ms tap on the switch, the lamp
  still has to light within its 50 ms. It just needn't stay on.
- A response that flickers gets no second try, since the hold starts at the first response.
- A hold of exactly the stated length is enough.
- If one timestamp gives a signal two values, the later one counts, and no rule sees the earlier.
- An aborted run's last timestamp may be missing some changes, so it isn't judged unless a `sync`
  completed it. An opening at a moment that isn't judged gets no verdict.
- A response that's already true at the opening counts from the opening, and so does its hold.
- A release counts from the opening's own moment on, and one from before that doesn't.
- The limit on open obligations holds at an opening between timestamps too. The run is aborted at
  that moment, as if the bench had sent a `sync` for it.
- One response answers every obligation of its rule that's waiting.
- Verdicts come in order of their `at`. For the same `at`, the `held` ones come first (except with
  `for 0ms`), since no change at that moment can affect them. Then come the other passes, the
  failures and the cancelled, as one group, and last the undecided. Each group is in the order of
  its rules, and then of their triggers.
- A `held` verdict shows the values from the hold's last instant, without any change that came
  exactly at its end.
- `least_spare` covers every response that came in time, even one that was then dropped. But a
  requirement with only cancelled verdicts shows none.
- Whole numbers are compared and shown exactly. So is any number beyond ±2^53, which can have up to
  309 significant digits. The rest are rounded to 64-bit floats, so `0.10000000000000001` is `0.1`.
- A line that makes a bare word clash, and has some other fault as well, gets the other's error.
- A signal that no rule names still needs a well-formed name and value, so `vin=1HG` is a bad line.
- A line with a misplaced `#` gets that error, even if it has an earlier fault in its syntax.
- The time of a `sync` or an `end` is a timestamp too, so one that comes before the starting values
  aborts the run.
- A last line with no line ending may have been cut short, so it isn't read, even if it's `end`.
- Two rules in a run can't have the same name.
- An `alias` line with several faults gets the first of these reasons: it's late, its name is taken,
  its name is a signal, its signal is an alias.
- A rule that names an alias is only refused for that if it isn't late, a repeat or over the limit.
- A bench that stalls for a minute in the middle of a line gets an aborted report. One that reads
  nothing for a minute while replies wait, or whose run outgrows its memory, is cut off without one.
- A shutdown aborts a run at its next line, even if more lines or an `end` are waiting to be read.
  The bench then has about three seconds to read its replies, before it may be cut off.
- The server has a place for about one bench for each 128 MiB of its memory. When all are taken, a
  newcomer gets `error the server is full`, or replaces a connection that has sent no line.
- A bench whose run is over keeps its place until it closes its side, or for just over four minutes
  from when the last reply was handed to the network. A newcomer can't take it sooner.
- There's no quota for a host, so one may take every place.
