// Plays a run beside a twin, which says the same thing without the feature that's being tested.
import ./run { Refusal, Run }

pub data Line {
  text: Text,
  twin: Text = "",          // what the twin gets in its place
  own_reply: Text? = none,  // a reply that the twin doesn't get
  errors: List<Text> = [],  // If there are any, the line has to be refused with one of them.
}

// The run has to get its twin's replies, and the same report if a line is refused.
pub fn check_against_twin(lines: [Line]) {
  var run = Run(), sent = List<Text>(), twin = Run(), owed = List<Text>()
  for line in lines {
    _ = run.accept(line.text, reply => sent.push(reply)) catch Refusal(e) {
      expect line.errors.has(e.message)
      run.abort(reply => sent.push(reply))
      twin.abort(reply => owed.push(reply))
      expect sent == owed
      return
    }

    expect line.errors == []
    if line.own_reply is some(reply) { owed.push(reply) }
    _ = twin.accept(line.twin, reply => owed.push(reply))
    expect sent == owed
  }
}
