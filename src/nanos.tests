test parse {
  "50ms"        => 50_000_000
  "1.5s"        => 1_500_000_000
  "250us"       => 250_000
  "7ns"         => 7
  "0s"          => 0
  "1e-05s"      => 10_000
  "4000000000s" => 4_000_000_000_000_000_000
  "4000000001s" => none
  "0.5ns"       => none
  "-1ms"        => none
  "50"          => none
  "ms"          => none
  "5min"        => none
}

test format {
  0             => "0ms"
  1             => "0.000001ms"
  250_000       => "0.25ms"
  1_000_000_000 => "1000ms"
}

test "a time reads back exactly" (time: Nanos) { expect parse(format(time)) == time }
