// The slow model in model.tests counts in ticks. This puts them on a bench's clock, from single
// nanoseconds to the latest time that there is, and writes them without the server's help.
import random { Rng }

// Tick 0 is at `origin`, and each one lasts `step` nanoseconds.
pub data Scale { origin: Int, step: Int }

// Makes a scale on which `last_tick` is still a valid time.
pub fn random_scale(edit rng: Rng, last_tick: Int) -> Scale {
  steps = [1, 7, 250_000, 1_000_000, 1_000_000_001, 9_999_999_999_999_999]
  step = steps[rng.below(steps.size)]
  latest = 4_000_000_000_000_000_000 - last_tick * step
  origins = [0, 999_990, rng.below(latest), latest]
  Scale { origin: origins[rng.below(origins.size)], step }
}

// How the server writes a moment, and a length of time.
pub fn Scale.moment(self, tick: Int) -> Text { written(@origin + tick * @step, 6, "ms") }
pub fn Scale.span(self, ticks: Int) -> Text { written(ticks * @step, 6, "ms") }

// How a bench might write them.
pub fn Scale.random_moment(self, edit rng: Rng, tick: Int) -> Text {
  in_random_unit(edit rng, @origin + tick * @step)
}

pub fn Scale.random_span(self, edit rng: Rng, ticks: Int) -> Text {
  in_random_unit(edit rng, ticks * @step)
}

fn in_random_unit(edit rng: Rng, nanos: Int) -> Text {
  index = rng.below(4)
  written(nanos, 3 * index, ["ns", "us", "ms", "s"][index])
}

fn written(nanos: Int, places: Int, unit: Str) -> Text {
  var digits = nanos.zero_pad(places + 1)
  digits.insert(digits.size - places, ".")
  while digits.ends_with("0") { _ = digits.pop() }
  "{digits.trim_suffix(".")}{unit}"
}

test written {
  0, 6, "ms"          => "0ms"
  100, 0, "ns"        => "100ns"
  1500, 6, "ms"       => "0.0015ms"
  20_000_000, 6, "ms" => "20ms"
}
