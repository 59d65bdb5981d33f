// Who gets a place on a server that's full. For a run that's over, see closing.tests.
import random
import server/listener
import server/scenarios { wait, write_bytes }
import ../bench { example, example_replies, expect_lamp_passes, press_switch, send, with_options }
import ../talk

test "a newcomer to a full server doesn't take the place of a bench with a slow line"
    with scenarios {
  with_options(listener.Options { ..talk.options, max_connections: 1 }, () => {
    press_switch("bench")
    for piece in ["at ", "120ms ", "horn"] {
      expect send("bench", piece) == ""
      wait(30s)
    }

    expect send("newcomer", "sync 0s\n") == "error the server is full\n"
    expect send("bench", "=on\n") == ""
    expect_lamp_passes("bench")
  })
}

test "a newcomer does take the place of a connection that has sent nothing" with scenarios {
  with_options(listener.Options { ..talk.options, max_connections: 1 }, () => {
    expect send("silent", "") == ""
    wait(10s)
    press_switch("newcomer")
    expect send("silent", "") == """
      error line 1: the server is full
      aborted passed=0 failed=0 undecided=0 unexercised=0

      """
  })
}

test "a run gets the same replies however it's split up, and whoever else connects" (seed: u64)
    with scenarios {
  with_options(listener.Options { ..talk.options, max_connections: 1 }, () => {
    var rng = random.new(seed), replies = List<u8>()
    for index, piece in example.chunks(5 + rng.below(60)) {
      replies.extend(write_bytes("bench", piece, 1s).bytes())

      // A run has its place from its first line to its last.
      if replies.is_empty() or replies == example_replies { continue }
      wait(Duration.from_seconds(rng.below(55)))
      expect send("newcomer-{index}", "sync 0s\n") == "error the server is full\n"
    }

    expect replies == example_replies
  })
}
