test "a signal keeps its id and its kind" {
  var signals = Signals()
  lamp = signals.find_or_add("lamp", :word)
  expect signals.find_or_add("volts", :number) != lamp
  expect signals.find_or_add("lamp", :word) == lamp
  expect signals.find("horn", :word) is none
  expect signals.find("lamp", :number) fails WrongKind { expected: :word }
}

test "a signal has no value until it's set" {
  var signals = Signals()
  lamp = signals.find_or_add("lamp", :word)
  expect signals.first_without_value() == "lamp"
  signals.set(lamp, :word("on"))
  expect signals.first_without_value() is none
  expect signals.value(lamp).text() == "on"
}
