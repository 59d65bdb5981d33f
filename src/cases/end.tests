// Whole runs that show which line counts as the `end`.
import net
import server/scenarios
import ../bench { read_to_end, report_on, with_server }

const rule = "rule a: when s == 1 then l == 1 within 5ms"

const no_end_report = """
  error line 1: the stream stopped without an `end` line
  aborted passed=0 failed=0 undecided=0 unexercised=0

  """

test "an `end` that's refused gets no second try" with scenarios {
  (line, error) = each(
    ("end 0ms", "error line 5: time went back from 1ms to 0ms"),
    ("endless", "error line 5 column 1: expected `rule`, `alias`, `at`, `sync` or `end`"),
  )
  with_server(() => {
    expect report_on([rule, "at 0ms s=0 l=0", "at 1ms s=1", "sync 1ms", line, "at 2ms l=1", "end"])
      == [
        "synced 1ms",
        error,
        "undecided a 1 waiting at=1ms trigger=1ms deadline=6ms | s=1 l=0",
        "requirement a undecided pass=0 fail=0 undecided=1",
        "aborted passed=0 failed=0 undecided=1 unexercised=0",
      ]
  })
}

test "if two recordings are joined, the first one's `end` hides the second" with scenarios {
  first = "at 0ms s=0 l=1\nat 1ms s=1\n\tend"
  second = "at 2ms s=0 l=0\nat 3ms s=1\nend 1s"
  with_server(() => {
    expect report_on([rule, first, second]) == [
      "pass a 1 responded at=1ms trigger=1ms deadline=6ms response=1ms spare=5ms | s=1 l=1",
      "requirement a passed pass=1 fail=0 undecided=0 least_spare=5ms",
      "done passed=1 failed=0 undecided=0 unexercised=0",
    ]
  })
}

test "an `end` with no line ending isn't read" with scenarios {
  with_server(() => {
    bench = net.connect("127.0.0.1", 8090)
    bench.add("end")
    _ = Net.shutdown(bench)
    expect read_to_end(bench) == no_end_report
  })
}

test "nothing is read after a first line that looks like an HTTP request" with scenarios {
  with_server(() => {
    bench = net.connect("127.0.0.1", 8090)
    bench.add("# over HTTP/2\nend\n")
    expect read_to_end(bench) == no_end_report
  })
}
