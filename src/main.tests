// These tests run the real main on a simulated network and clock.
import server/scenarios { write_bytes }

fn with_server(scenario: fn()) {
  scenarios.run(main, settings: ["--listen", "127.0.0.1:8090"], scenario)
}

test "the server closes the connection when the run ends" with scenarios {
  with_server(() => {
    reply = write_bytes("bench", "end\n", 1s)
    expect reply.bytes() == "done\n"
    expect reply.is_closed()
  })
}
