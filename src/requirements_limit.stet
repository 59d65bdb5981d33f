// Forecasts whether an opening between two timestamps would break the limit on open obligations.
part of requirements

// Returns the first opening before `time` that would leave over `room` more obligations open than
// now, if nothing changes until then.
pub fn Requirements.first_overflow(self, room: Int, time: Nanos) -> Nanos? {
  claim if result is some(opening) { @history.is_over or @history.allows(:advance(opening)) }
  claim if result is some(opening) { opening < time }

  prove every each in @list {
    if not @history.is_over and each.monitor.opening_before(time) is some(opening) {
      @history.allows(:advance(opening))
    }
  }

  // Each rule opens at most one between two timestamps.
  if @list.size <= room { return none }
  due = @alarms.due_by(time)
  openings = due.filter_map(index => @list[index].monitor.opening_before(time)).sorted()
  if openings.size <= room { return none }

  closings = due.flat_map(index => @list[index].monitor.closings_before(time)).sorted()
  for index, opening in openings {
    closed = closings.partition_point(closing => closing <= opening)
    if index + 1 - closed > room { return opening }
  }

  none
}
