// Plays out a whole list of events at once, for a recording, a test or a scripted effect.
part of mixer

// Returns what the motor would do from now on, if each event were given to this mixer at its own
// time. Events that are already due are given now. The mixer itself doesn't change.
pub fn Mixer.preview(self, events: [Event], now: Duration) -> Schedule fails TimeError {
  var mixer = copy self
  in_order = events.sorted_by(event => event.at)
  due = in_order.partition_point(event => event.at <= now)
  var whole = Schedule { changes: [], plays: [], pauses: [], omissions: [] }
  var latest = mixer.mix(in_order[..due], now)
  for batch in in_order[due..].chunks_by(event => event.at) {
    append_settled(edit whole, latest, until: batch[0].at)
    latest = mixer.mix(batch, batch[0].at)
  }

  append_settled(edit whole, latest, until: none)
  whole
}

// Adds what a schedule settles before the next one replaces it, or all of it if none does.
fn append_settled(edit whole: Schedule, next: Schedule, until: Duration?) {
  for change in next.changes {
    if until is some(end) and change.at >= end { break }
    if whole.changes.last()?.strength != change.strength { whole.changes.push(change) }
  }

  whole.plays.extend(next.plays.filter(play => play.end <= (until else play.end)))
  whole.omissions.extend(next.omissions)
  for pause in next.pauses {
    end = min(pause.until, until else pause.until)
    if pause.from < end { join_pause(edit whole.pauses, Pause { ..pause, until: end }) }
  }
}

// Joins the pause to the last one of its texture, if it carries that on.
fn join_pause(edit pauses: List<Pause>, pause: Pause) {
  if edit pauses.last_where(each => each.texture == pause.texture) is some(last)
      and last.until == pause.from
      and last.reason == pause.reason {
    last.until = pause.until
  } else {
    pauses.push(pause)
  }
}
