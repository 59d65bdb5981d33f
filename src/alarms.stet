// When each of a run's rules next falls due, by the rule's position.
import sorted { SortedMap }

pub type Alarms {
  pub readonly times: List<Int?> = [],
  by_time: SortedMap<(Int, Size), ()> = SortedMap(),
}
  claim @by_time.is_valid()
  claim every index, alarm in @times {
    if alarm is some(time) { @by_time.has((time, index)) }
  }

pub fn Alarms.new() -> Alarms { Alarms {} }

pub fn Alarms.push(edit self, alarm: Int?) {
  claim @times == old @times + [alarm]

  @times.push(none)
  @set(@times.size - 1, alarm)
}

fn Alarms.set(edit self, index: Size, alarm: Int?) {
  claim index < @times.size and @times == (old @times).with_item_at(index, alarm)

  if @times[index] == alarm { return }
  if @times[index] is some(earlier) { _ = @by_time.remove((earlier, index)) }
  if alarm is some(time) { _ = @by_time.put((time, index), ()) }
  @times[index] = alarm
}

// Makes sure that the alarm rings by `due`. One that's still to ring is never put off, since a
// bouncing switch would move it at every timestamp, and ringing early only costs one step.
pub fn Alarms.renew(edit self, index: Size, due: Int?, now: Int) {
  claim @rings_by(index, due) and @times.size == old @times.size
  claim every other, alarm in @times { other == index or alarm == (old @times)[other] }

  if @times[index] is some(time) and now < time <= (due else time) { return }
  @set(index, due)
}

pub spec fn Alarms.rings_by(self, index: Int, due: Int?) -> Bool {
  latest = due else return true
  0 <= index < @times.size and @times[index] is some(time) and time <= latest
}

// An alarm stays due until it's set again.
pub fn Alarms.due_by(self, now: Int) -> List<Size> {
  claim every index, alarm in @times {
    if alarm is some(time) and time <= now { result.has(index) }
  }

  var due = List<Size>()
  for entry in @by_time.iter() {
    (time, index) = entry.key
    if time > now { break }
    due.push(index)
  }

  due
}
