type Few = Size where it < 4

test "just the alarms whose latest time has come are due" (settings: List<(Few, Few?)>, now: Few) {
  var alarms = Alarms(), is_due = [true; 4]
  for _ in 0..4 { alarms.push(0) }
  for (index, alarm) in settings {
    alarms.set(index, alarm)
    is_due[index] = alarm is some(time) and time <= now
    expect alarms.due_by(now).sorted() == [0, 1, 2, 3].filter(each => is_due[each])
  }
}

test "renewing brings an alarm forward at once, but only puts it off when it has rung" {
  var alarms = Alarms()
  alarms.push(9)
  alarms.renew(0, 5, now: 1)
  alarms.renew(0, none, now: 4)
  expect alarms.due_by(4) == [] and alarms.due_by(5) == [0]
  alarms.renew(0, 7, now: 5)
  expect alarms.due_by(6) == [] and alarms.due_by(7) == [0]
  alarms.renew(0, none, now: 7)
  expect alarms.due_by(99) == []
}
