# Reviews

## 2027-01-08, at 12d0d63
One bug, which is about speed. I saw no verdict that SPEC.md, README.md or NOTES.md rules out.

### Bug: a recording takes minutes to replay when many rules have nothing to do
**Input.** An hour's recording at 1 kHz, with N rules that each have their own two signals. Only
`r0`'s signals ever change, and 997 of each 1,000 timestamps change only a signal that no rule
names. It's within every limit. Send what this prints, and read the replies meanwhile:

    N = 2000
    for i in range(N): print(f"rule r{i}: when s{i} == 1 then l{i} == 1 within 50ms")
    for i in range(N): print(f"at 0ms s{i}=0 l{i}=0")
    changes = {100: " s0=1", 130: " l0=1", 500: " s0=0 l0=0"}
    for t in range(1, 3_600_001): print(f"at {t}ms v={t}" + changes.get(t % 1000, ""))
    print("end")

**Right answer.** `r0`'s 3,600 passes and the summary, in seconds for any N, since no other rule has
a change to judge or an obligation open. Replaying a recording against a whole list of requirements
is how an engineer finds those that were never exercised.

**What it did.** It gave those replies, but the time grew with the number of idle rules:

| N | 1 | 200 | 1,000 | 2,000 | 5,000 |
|-|-|-|-|-|-|
| Time, from one run each | 1.5 s | 12 s | 60 s | 107 s | 494 s |

### For the owner to decide
Each of these follows README.md and NOTES.md, but ends `done` with a pass that may be undeserved,
and no warning. ` / ` separates lines.

1. **Should an `alias` line's names clash with a bare word?** `alias W for wanted` /
   `rule a: when s == 1 then actual != W` / `at 0ms s=0 actual=on wanted=on` / `at 1ms W=on s=1` /
   `end` passes, though both signals are `on`. That's the open question in NOTES.md. An alias's
   SIGNAL has the same gap: it passes too with `actual != wanted` and no `wanted=` at the start.
2. **Should a bench be told of an alias for a signal that no rule names?** `alias DO_03 for lmap` /
   `rule a: when s == 1 then lamp == on for 1s` / `at 0ms s=0 lamp=on` / `at 1ms s=1` /
   `at 2ms DO_03=off` / `end 2s` is `held`. Such a typo is only caught if it leaves `lamp` with no
   starting value.
3. **Should `#` start a comment in the middle of a value?** With that rule, start and trigger,
   `at 2ms frame=123#DEADBEEF lamp=off` is `held` too. A CAN frame is often written that way, and it
   hides the rest of its line, where `vin=1HG` would be refused.
4. **Should lines after `end` be reported?** If two recordings are joined and each has its `end`,
   the second is ignored, with any failure in it.

One more gap is plain to see when it happens. 132,000 of the longest aliases outgrow a run's memory,
and the bench gets a reset with no reason or report. 130,000 fit.

### What I tried, on the built server
- 20,000 random runs, 16 at a time, against a model of my own that steps through each millisecond.
  They had aliases, lasting triggers, holds, releases, excuses, compound conditions, repeated
  changes and syncs. Every reply matched, in order.
- Deadlines at and a nanosecond after the end, the latest time, numbers around 2^53 and at the ends
  of a float's range, keywords as names, CRLF, stray bytes, an empty stream and a cut last line.
- The limits on lines, names, nesting and open obligations, at and just past each. A run with 10,000
  terms, 100,000 obligations and 10,000 aliases, all with the longest names, fits in its memory.
- A bad line from a bench that goes on sending and reads slowly, a stall in a line, a full server, a
  small bench beside six busy ones, a shutdown with those running, and a restart.
- A first line that looks like an HTTP request, such as the comment `# over HTTP/2`, aborts the run
  as if it had no `end`. That's how the server library holds off browsers, so I don't count it.

## 2027-01-08, second review, at f75fb49
One more bug, in which replies are lost. I saw no wrong verdict. The code hasn't changed since the
review above, so its bug and questions stand.

### Bug: after a bad line, a bench that's behind on its replies loses verdicts, the error and the report
**Input.** A bench sends 5,000 triggers and then a bad line. As README.md asks, it goes on sending
`sync` and reading, at about 200 replies a second:

    import socket, time
    s = socket.create_connection(("127.0.0.1", 9000))
    lines = ["rule a: when s == 1 then l == 1 within 5ms", "at 0ms s=0 l=1"]
    lines += [f"at {t}ms s={t % 2}" for t in range(1, 10_001)] + ["at 11s l=NaN", ""]
    s.sendall("\n".join(lines).encode())
    while replies := s.recv(2000):
        print(replies.decode(), end="")
        time.sleep(0.1)
        try: s.send(b"sync 12s\n")
        except OSError: pass

**Right answer.** 5,000 passes, `error line 10003 …` and the `aborted` report. README.md promises
those after a bad line, and none of NOTES.md's reasons for cutting a bench off applies.

**What it did.** The connection was reset after about 14 s. The replies stopped partway through the
passes, 500 to 1,000 short, with no `error` or report, so nobody is told which line was bad.
With `end` in place of the bad line, verdicts and the `done` report are lost in the same way. Nothing
is lost if the bench sends no more, or reads ten times as fast.

### For the owner to decide
1. **Should a bench that reads slowly, but never stops, be cut off?** Send that rule and 20,000
   triggers with no bad line, and meanwhile read 200 bytes every 0.1 s. It's reset after one or two
   minutes, with under 2,500 verdicts and no report. At 500 bytes it gets them all. NOTES.md only
   warns one that "reads nothing for a minute". It's how the server library holds off a slow reader,
   so I don't count it.
2. **Should a bench be told of a word or name that differs from a rule's only in case?**
   `rule a: when s == 1 then state != fault for 1s` / `at 0ms s=0 state=OK` / `at 1ms s=1` /
   `at 2ms state=FAULT` / `end 2s` is `held`, with no warning. So is `lamp == on for 1s` when the
   lamp goes out as `Lamp=off`. NOTES.md allows both.
3. **Should a bare word clash with a signal that first turns up late?**
   `rule a: when s == 1 then actual != wanted` / `at 0ms s=0 actual=on` / `at 1ms wanted=on` /
   `at 2ms s=1` / `end` passes, though both signals are `on`. NOTES.md allows it, but a recording
   needn't give every signal at its first timestamp.

### What I tried, on the built server
- 100,000 random comparisons against exact fractions, with numbers spelled in many ways: signs,
  exponents, padding zeros, `-0`, and up to 309 digits. Every verdict and shown value was right.
- Odd spellings of times, `NaN`, hex, decimal commas, a byte order mark, Latin-1, and the server's
  own replies as input. Each was read correctly or refused. Both examples, cut at every byte, were
  `aborted` with no pass, failure or cancellation that the whole run lacks.
- On the real clock: 70 s of silence before and during a run, 140 s of writes that all end in the
  middle of a line, and a verdict while the next line is half sent. All were answered.
- Ten million timestamps that each bring a new name and word, 60 benches with 100,000 obligations
  open each, and 5,000 connections that were reset. All was well.
- A run that stays at exactly 100,000 open obligations, with a lasting trigger, takes about 25 s for
  a million lines. Just under the limit it takes 2 s.
- A bench that's already running got each `synced` within 10 ms beside one that was sent 100,000
  verdicts of 1,000 signals. But a newcomer waited 5 s just after 20 replays started together, and
  40 s after 100. That's the server library's queue for new callers, so I don't count it.
