// All that breaks in on what's going on. Each of these takes down the news, and stops a drag, a
// tightening or a harvest. The table says whether it also ends the foreman's advice.
import ./activity
import ./advice
import ./news

pub table Interruption | ends_advice: Bool {
  // These may leave the cable as it is. A press, for one, may only be the start of a pinch.
  press                | false
  aim_by_keys          | false
  edit_tried           | false

  edit_made            | true
  no_room              | true
  undo_or_redo         | true
  tighten              | true
  advise               | true
  harvest              | true
  leave_it             | true
  escape               | true
  other_farm           | true
  other_tab            | true
}

pub fn interrupt(cause: Interruption) {
  news.clear()

  // Work on this tab's cable mustn't be saved over the other tab's, which is newer.
  if cause == :other_tab { activity.drop() } else { activity.stop() }
  if cause.ends_advice { advice.end() }
}
