# Timing rules over signals

This is a TCP server that checks a test bench's signals against timed requirements, such as "when the
switch is pressed, the lamp lights within 50 ms". A bench connects, states its rules and streams
timestamped changes. It gets each pass or failure as soon as the evidence settles it, and at the end
a summary that lists the requirements that were never exercised.

To build the server and start it, run these commands in this folder. Ctrl-C stops it.

    stet build
    tmp/main --listen 127.0.0.1:9000

Each connection is a run of its own, and nothing is saved. There's no sign-in or encryption, so
listen only where your benches are.

## An example
To check the recording in examples/lamp.txt, run this in another bash shell, in the same folder:

    exec 3<>/dev/tcp/127.0.0.1/9000; cat examples/lamp.txt >&3; cat <&3; exec 3>&-

The recording has these lines:

    rule lamp_lights: when switch == pressed then lamp == on within 50ms until switch == released
    rule chime_sounds: when door == open and speed > 5 then chime == on within 100ms for 2s
    rule low_battery: when volts < 9 then warning == on within 1s

    at 0ms switch=released lamp=off door=shut speed=0 chime=off volts=12.6 warning=off
    at 100ms switch=pressed
    at 130ms lamp=on
    at 400ms switch=released lamp=off
    at 1s switch=pressed
    at 1051ms lamp=on
    at 2s speed=7.5 door=open
    at 2.1s chime=on
    end 3s

The server replies:

    ok lamp_lights
    ok chime_sounds
    ok low_battery
    pass lamp_lights 1 released at=400ms trigger=100ms deadline=150ms response=130ms spare=20ms | switch=released lamp=off
    fail lamp_lights 2 missed at=1050ms trigger=1000ms deadline=1050ms | switch=pressed lamp=off
    undecided chime_sounds 1 holding at=3000ms trigger=2000ms deadline=2100ms response=2100ms spare=0ms | door=open speed=7.5 chime=on
    requirement lamp_lights failed pass=1 fail=1 undecided=0 least_spare=20ms
    requirement chime_sounds undecided pass=0 fail=0 undecided=1 least_spare=0ms
    requirement low_battery unexercised
    done passed=0 failed=1 undecided=1 unexercised=1

## What a bench sends
A bench sends one command on each line, with all the rules and aliases first. A `#` starts a comment
at the start of a line or after a space or a tab, and any other `#` outside a comment makes a bad
line. Read the replies while you send a long stream, since the server stops reading from a bench
that doesn't. NOTES.md has the finer points that this page leaves out.

| Command | Meaning |
|-|-|
| `rule NAME: when TRIGGER [for TIME] then RESPONSE [within TIME] [for TIME \| until RELEASE] [unless EXCUSE]` | This states a requirement. The reply is `ok NAME`. |
| `alias NAME for SIGNAL` | This lets the bench use its own name: in an `at` line, `NAME=VALUE` is a change to SIGNAL. The reply is `aliased NAME`. |
| `at TIME SIGNAL=VALUE …` | These signals changed. Several lines may have the same time, and are judged together. |
| `sync TIME` | Every change up to and including this time has been sent. The verdicts that this settles come next, and then `synced TIME`. |
| `end [TIME]` | The stream is over, at this time or else at its last timestamp. |

Each time that the trigger goes from false to true, an obligation opens. The response has to be true
by the deadline that `within` sets, or at once if there's none. From then it has to stay true `for`
that long, or `until` the release has been true.

- **A condition** compares a signal with a constant, by `==`, `!=`, `<`, `<=`, `>` or `>=`.
  Conditions combine with `not`, `and`, `or` and parentheses.
- **A value** is a number, such as `-12.5`, or a word, such as `on`. Words only have `==` and `!=`,
  and a signal is always of the kind that the rules compare it with. A rule may write a word in
  double quotes, as in `gear == "park"`, but an `at` line may not.
- **Two signals can't be compared with each other.** So a bare word can't also be the name of a
  signal that a rule names or that the first timestamp gives a value, nor any alias's NAME or
  SIGNAL. The line that brings the two together is a bad line. A word in quotes always means the
  word, and never clashes.
- **A signal may have several aliases,** such as `alias DO_03 for lamp`, even if no rule names it.
  Its own name still works, and replies use that, except that an error with a column gives the name
  on the line. An alias's name can't also be another alias's, a rule's signal or any alias's SIGNAL.
- **A name or a word** has letters, digits, `_`, `.` and `-`, and starts with a letter or `_`.
- **A time** is a number with `ns`, `us`, `ms` or `s`, and is exact to the nanosecond. Only the
  bench's timestamps count, so a recording can be replayed at any speed. They may never go back.
- **The first timestamp** has to give a value to every signal that a rule names. It sets the
  starting state, and triggers nothing. Signals that no rule names are otherwise ignored.
- **A timestamp is judged once it's complete,** which a later time, a `sync` or an `end` shows. So a
  live bench should send `sync` whenever it has nothing more to report.

## Saying when a requirement applies
examples/ignition.txt has a switch that bounces, and an ignition that goes off:

    rule lamp_lights: when switch == 1 for 20ms then lamp == on within 50ms unless ignition == off

    at 0ms switch=0 lamp=off ignition=on
    at 100ms switch=1
    at 101ms switch=0  # a bounce
    at 103ms switch=1
    at 150ms lamp=on
    at 400ms switch=0 lamp=off
    at 500ms switch=1
    at 540ms ignition=off
    end 1s

The server replies:

    ok lamp_lights
    pass lamp_lights 1 responded at=150ms trigger=123ms deadline=173ms response=150ms spare=23ms | switch=1 lamp=on ignition=on
    cancelled lamp_lights 2 excused at=540ms trigger=520ms deadline=570ms | switch=1 lamp=off ignition=off
    requirement lamp_lights passed pass=1 fail=0 undecided=0 cancelled=1 least_spare=23ms
    done passed=1 failed=0 undecided=0 unexercised=0

- **With `for TIME` before `then`,** the obligation opens that long after the trigger rises, if it
  stayed true until then. Exactly that long is enough, and a shorter stretch opens nothing. The
  opening is the verdict's `trigger=`, and the deadline, response, hold and release count from it.
  It needn't be a timestamp that the bench sent, but it's judged like one, once it's complete.
- **With `unless EXCUSE`,** an open obligation is cancelled at the first moment, from its opening
  on, at which that condition is true, and it never reopens. Cancelling wins over any other outcome
  at the same moment, except that a hold longer than 0ms that runs out just then is `held`. The
  verdict only has `response=` and `spare=` if the response came before that moment.

## What the server sends
A verdict has its grade, the rule, the obligation's number and the outcome. Then come its times,
always in milliseconds: `at` is the moment that decided it, `trigger` is when the obligation opened,
and `spare` is how long before the deadline the response came. After the `|` are the deciding values
of the rule's signals.

| Grade | Outcome | Meaning |
|-|-|-|
| `pass` | `responded`, `held`, `released` | The response came in time, and needed no hold, held for long enough, or held until the release. |
| `fail` | `missed`, `dropped` | It didn't come in time, or it came and didn't hold. |
| `cancelled` | `excused` | The excuse was true while the obligation was open. |
| `undecided` | `waiting`, `holding` | The stream ended before the deadline, or during the hold. |

At the end each requirement is `failed` if any verdict failed, or else `undecided` if any was, or
else `passed`. Cancelled verdicts count toward no status, and a requirement that has any gets
`cancelled=N`. Those that have no verdicts, or only cancelled ones, come last, as `unexercised`. The
last line starts with `done` and counts the requirements, and the server closes the connection.

A trigger that's already true at the first timestamp opens no obligation, so that stretch goes
unchecked. When that timestamp is judged, each such rule gets a line, in the order of the rules:

    unchecked low_battery true_at_start at=0ms | volts=8 warning=off

Its `requirement` line then ends with `true_at_start`, whatever its status. Neither is a verdict, so
they change no count or status.

A bad line, a missing `end`, an hour of silence or a shutdown gets `error` and the reason. The same
report follows, but its last line starts with `aborted`. The last timestamp may be missing some
changes, so it isn't judged unless a `sync` completed it, and an opening at a moment that isn't
judged gets no verdict. Only trust a run that's `done`.

Once a run is over, whatever the bench sends gets no reply. A bench that's still reading a long
report gets all of it, and sees the connection close right after the last reply. From when that
reply has been sent, it has four minutes to read the rest. Then close your own side too, or the run
keeps its place on the server for those four minutes.

## Limits
A line can have 16,384 bytes, and a name 128. A condition can nest 32 deep. A run can have 10,000
terms (comparisons and `not`s) in its rules, 100,000 obligations open at once, and 64 MiB of memory.
Only that memory limits its aliases, and about 130,000 of the longest would fill it.

A first line that looks like an HTTP request, even a comment such as `# over HTTP/2`, aborts the run
as if it had no `end`. That keeps a web page from sending commands through its visitor's browser.

## What you get no warning of
- **Names and words are case-sensitive.** `state != fault` is true at `state=FAULT`.
- **A misspelled signal** in an `at` or `alias` line is taken for one that no rule names. So after
  `Lamp=off` or `lmap=off`, `lamp` keeps its old value.
- **A signal that no rule or alias names, and that first turns up after the first timestamp,**
  clashes with no word. `actual != wanted` then compares with the word, whatever that signal does.
- **Lines after `end` are ignored.** If two recordings are joined, the first one's `end` hides all of
  the second.
- **A bench that reads very slowly may be cut off without a report.** It's safe to read at least
  20 KB a second while replies wait, which is about 200 short verdicts.

## What's proved and what's tested
What's proved holds for every run, and `stet prove --thorough` checks it. What's only tested is tried
on chosen and random runs by `stet test --thorough --scripts`. In short, the proofs cover which
verdicts and summary a run gets, and when. Reading its lines, evaluating its conditions, and wording
and delivering its replies are only tested.

### Your lines mean what you wrote
These are **proved**:

- A run gets no verdict if a bare word (one without quotes) in a rule is also a rule's signal, a
  signal that the first timestamp gives a value, or either name in an `alias` line. The line that
  brings the two together is refused, and no other line is refused for that reason.
- No two aliases have the same name, and no alias's name is a rule's signal or an alias's SIGNAL. A
  well-formed `alias` line is refused if it would break that, has a rule's bare word or comes after
  the stream has started, and only then.
- A change goes to the signal that it names, directly or by an alias, and to no other. It's ignored
  if that signal wasn't found in any rule.
- Every rule is judged on each complete timestamp once, and in order. Each signal then has the last
  value that it was given at or before that time, whichever lines the changes were on.

Parsing is **only tested**, which includes finding a rule's bare words and signals, and so is which
other lines are refused. It's also only tested that each comparison reads the signal that it names
and gets the right answer, and that a rule's trigger, response, release and excuse aren't mixed up.

### Each verdict is right
These are **proved**:

- Each verdict's outcome and times are what the stream shows, and no other verdict would be. Nothing
  passes unless its response came in time, and a response exactly at its deadline is never called
  late. A verdict is a failure if its response was late or didn't hold, with no excuse by then, and
  only then.
- An obligation is only cancelled if its excuse was true while it was open, and it never stays open
  past that. Any other verdict is the one that the rule would get with no excuse.
- The time to spare runs from the first response to the deadline, and is never negative.

A verdict's text is **only tested**. That includes words such as `pass` and `fail`, the names and
numbers, and the deciding values. The tests compare every reply of random runs with a slow model.

### No verdict is missing, early or late
These are **proved**:

- After each line, the run has sent just the passes, failures and cancellations that the stream has
  settled, in the order that NOTES.md gives. Nothing that comes later can overturn one.
- By the end each trigger that rose and lasted long enough has had exactly one verdict, however many
  overlap, and no other has had any. What was still open is undecided. If a run is aborted before
  its last timestamp is complete, nothing opens at that timestamp.
- The server skips a rule with no changed signal and nothing due, and that never changes or delays a
  verdict.

It's **only tested** that `ok`, `aliased` and `synced` are sent, that `synced` follows the verdicts
that it settles, and that an extra `sync`, or a timestamp that changes nothing, changes no verdict,
value or order.

### The summary shows what wasn't checked
These are **proved**:

- The summary follows the last verdict, and has each requirement once, with the unexercised ones
  last. A requirement's counts and least time to spare are those of the verdicts sent for it.
- A requirement is `passed` only if it has a pass, and all its other verdicts passed or were
  cancelled. It's `unexercised` if it opened no obligation or all were cancelled, and only then.
- Once the first timestamp is judged, each rule whose trigger was true there has had one `unchecked`
  line, in order and before any verdict, and no other rule has. The summary marks just those rules.

The text of those lines is **only tested**, and so are the totals in the last line.

### A run that goes wrong says so
These are **proved**:

- A run is only `done` after an `end`. No rule or change from a refused line counts, though its time
  may complete the timestamp before it. Aborting a run judges no more of it.
- Every connection's run is either `done` or aborted with its report, unless a write fails or a read
  finds the connection broken.

It's **only tested** that the `error` line is sent, and that a refused line doesn't complete a
timestamp too soon. So is the network's part: that each line is read, that each reply arrives
whatever the bench sends after its run, and that a shutdown leaves time for the report.

### The server copes with large runs and many benches
None of this is proved, though the compiler does check that a run reads no clock or shared state.
The limits on size and memory are **checked at run time**.

It's **only tested** that one bench can't hold up another or take its place, that the limit on open
obligations holds at an opening between timestamps, and that neither idle rules nor being right at
that limit slows a replay. The tests run the built server at its limits on terms and obligations,
with millions of lines, and with 60 benches at once.

### What the proofs assume
- **The definitions say what you mean.** They're in src/script.stet for a bench's commands,
  src/openings.stet for when obligations open, src/meaning.stet for their verdicts, and
  src/history.stet for the order of those, the `unchecked` lines and the summary.
- **The code returns.** The proofs take it that comparing two values, and wording a verdict or an
  `unchecked` line, neither panics nor runs forever. They say nothing about a run after it's cut
  off, or after a panic, which would end only that connection. That a signal has a value before a
  rule reads it is checked at run time.
- **The proof-only values can be worked out.** The proofs reason about a record of every line that a
  run accepted, every timestamp that it judged and every verdict that it sent. The server never
  builds that record. Where its definition uses the server's own code, as it does to compare two
  values, the proofs assume that this code would return an answer.
- **Stet and the machine keep their promises.** Stet's libraries are proved separately. The proofs
  take it that reads from the network behave as Stet describes, and that each task runs and changes
  only what it's given.
