// Decides which rules a step wakes: those that fall due, or read a signal that changed. The rest
// cost nothing, and catch up when they're next woken.
part of requirements

// Returns the positions of the rules that have to take the step, once each and in order.
fn Requirements.woken_by(self, step: Step) -> List<Size> {
  claim are_all_woken(result, @list, step, @history)

  var woken = @alarms.due_by(progress_after(@progress, step).now)
  match step {
    :advance(_) => {}
    :observe(changed) => for done, id in changed {
      invariant every index, each in @list {
        woken.has(index)
          or (not each.monitor.is_due_by(@history.now)
            and every earlier in changed[..done] { not each.rule.reads(earlier) })
      }

      if @readers.get(id) is some(readers) { woken.extend(readers) }
    }
    :finish => return List.filled_by(@list.size, index => index)
  }

  woken.sort()
  woken.dedup()
  woken
}

fn add_reader(edit readers: Map<Id, List<Size>>, ids: [Id], index: Size) {
  claim every id in ids { is_reader(readers, id, index) }
  claim every id: Id {
    every other: Size {
      if is_reader(old readers, id, other) { is_reader(readers, id, other) }
    }
  }

  for id in ids { readers.get_or_insert(id, []).push(index) }
}

fn renew_alarms(edit alarms: Alarms, list: [Requirement], woken: [Size], now: Nanos) {
  proved require every i, each in list {
    woken.has(i) or alarms.rings_by(i, each.monitor.next_due())
  }

  claim every i, each in list { alarms.rings_by(i, each.monitor.next_due()) }
  claim alarms.times.size == old alarms.times.size

  for index in woken { alarms.renew(index, list[index].monitor.next_due(), now) }
}
