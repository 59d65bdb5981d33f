type Few = Size where it < 4

test "just the alarms whose latest time has come are due" (settings: List<(Few, Few?)>, now: Few) {
  var alarms = Alarms(), is_due = [true; 4]
  for _ in 0..4 { alarms.push(0) }
  for (index, alarm) in settings {
    alarms.set(index, alarm)
    is_due[index] = alarm is some(time) and time <= now
    expect alarms.due_by(now).sorted() == [0, 1, 2, 3].filter(each => is_due[each])
  }
}
