# Reviews

## 2027-01-08, at 12d0d63
One bug, which is about speed. I saw no verdict that SPEC.md, README.md or NOTES.md rules out.

### Bug: a recording takes minutes to replay when many rules have nothing to do
**Input.** An hour's recording at 1 kHz, with N rules that each have their own two signals. Only
`r0`'s signals ever change, and 997 of each 1,000 timestamps change only a signal that no rule
names. It's within every limit. Send what this prints, and read the replies meanwhile:

    N = 2000
    for i in range(N): print(f"rule r{i}: when s{i} == 1 then l{i} == 1 within 50ms")
    for i in range(N): print(f"at 0ms s{i}=0 l{i}=0")
    changes = {100: " s0=1", 130: " l0=1", 500: " s0=0 l0=0"}
    for t in range(1, 3_600_001): print(f"at {t}ms v={t}" + changes.get(t % 1000, ""))
    print("end")

**Right answer.** `r0`'s 3,600 passes and the summary, in seconds for any N, since no other rule has
a change to judge or an obligation open. Replaying a recording against a whole list of requirements
is how an engineer finds those that were never exercised.

**What it did.** It gave those replies, but the time grew with the number of idle rules:

| N | 1 | 200 | 1,000 | 2,000 | 5,000 |
|-|-|-|-|-|-|
| Time, from one run each | 1.5 s | 12 s | 60 s | 107 s | 494 s |

### For the owner to decide
Each of these follows README.md and NOTES.md, but ends `done` with a pass that may be undeserved,
and no warning. ` / ` separates lines.

1. **Should an `alias` line's names clash with a bare word?** `alias W for wanted` /
   `rule a: when s == 1 then actual != W` / `at 0ms s=0 actual=on wanted=on` / `at 1ms W=on s=1` /
   `end` passes, though both signals are `on`. That's the open question in NOTES.md. An alias's
   SIGNAL has the same gap: it passes too with `actual != wanted` and no `wanted=` at the start.
2. **Should a bench be told of an alias for a signal that no rule names?** `alias DO_03 for lmap` /
   `rule a: when s == 1 then lamp == on for 1s` / `at 0ms s=0 lamp=on` / `at 1ms s=1` /
   `at 2ms DO_03=off` / `end 2s` is `held`. Such a typo is only caught if it leaves `lamp` with no
   starting value.
3. **Should `#` start a comment in the middle of a value?** With that rule, start and trigger,
   `at 2ms frame=123#DEADBEEF lamp=off` is `held` too. A CAN frame is often written that way, and it
   hides the rest of its line, where `vin=1HG` would be refused.
4. **Should lines after `end` be reported?** If two recordings are joined and each has its `end`,
   the second is ignored, with any failure in it.

One more gap is plain to see when it happens. 132,000 of the longest aliases outgrow a run's memory,
and the bench gets a reset with no reason or report. 130,000 fit.

### What I tried, on the built server
- 20,000 random runs, 16 at a time, against a model of my own that steps through each millisecond.
  They had aliases, lasting triggers, holds, releases, excuses, compound conditions, repeated
  changes and syncs. Every reply matched, in order.
- Deadlines at and a nanosecond after the end, the latest time, numbers around 2^53 and at the ends
  of a float's range, keywords as names, CRLF, stray bytes, an empty stream and a cut last line.
- The limits on lines, names, nesting and open obligations, at and just past each. A run with 10,000
  terms, 100,000 obligations and 10,000 aliases, all with the longest names, fits in its memory.
- A bad line from a bench that goes on sending and reads slowly, a stall in a line, a full server, a
  small bench beside six busy ones, a shutdown with those running, and a restart.
- A first line that looks like an HTTP request, such as the comment `# over HTTP/2`, aborts the run
  as if it had no `end`. That's how the server library holds off browsers, so I don't count it.
