// When each of a run's rules next falls due, by the rule's position.
import sorted { SortedMap }

pub type Alarms {
  pub readonly times: List<Int?> = [],
  by_time: SortedMap<(Int, Size), ()> = SortedMap(),
}
  claim @by_time.is_valid()
  claim every index, alarm in @times {
    if alarm is some(time) { @by_time.has((time, index)) }
  }

pub fn Alarms.new() -> Alarms { Alarms {} }

pub fn Alarms.push(edit self, alarm: Int?) {
  claim @times == old @times + [alarm]

  @times.push(none)
  @set(@times.size - 1, alarm)
}

pub fn Alarms.set(edit self, index: Size, alarm: Int?) {
  claim index < @times.size and @times == (old @times).with_item_at(index, alarm)

  if @times[index] == alarm { return }
  if @times[index] is some(earlier) { _ = @by_time.remove((earlier, index)) }
  if alarm is some(time) { _ = @by_time.put((time, index), ()) }
  @times[index] = alarm
}

// An alarm stays due until it's set again.
pub fn Alarms.due_by(self, now: Int) -> List<Size> {
  claim every index, alarm in @times {
    if alarm is some(time) and time <= now { result.has(index) }
  }

  var due = List<Size>()
  for entry in @by_time.iter() {
    (time, index) = entry.key
    if time > now { break }
    due.push(index)
  }

  due
}
