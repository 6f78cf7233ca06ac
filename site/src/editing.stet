// The player's edits, by the buttons, the keys and presses on the map.
import ./activity { Hold }
import ./cableway { Cableway }
import ./draft { Draft }
import ./drag { dragged }
import ./game
import ./geometry { Point }
import ./interruptions { interrupt }
import ./logbook { Best, fitted_to }
import ./news
import ./target { Target, target_at }

// Stopping a tightening changes the draft, so that's done before the edit is worked out.
fn edit_draft(make_edit: fn(edit Draft)) {
  interrupt(:edit_tried)
  var next = copy game.draft
  make_edit(edit next)
  if next.cableway != game.draft.cableway { interrupt(:edit_made) }
  game.commit(next)
}

pub fn replace_draft(next: Draft) { edit_draft(draft => draft = next) }

// During a drag the yellow junction is the dragged one, which isn't yet the draft's selection.
fn edit_selected(make_edit: fn(edit Draft)) {
  if activity.current is :holding(hold) and hold.dragged is not none { return }
  edit_draft(make_edit)
}

pub fn nudge_selected(way: (Int, Int)) {
  edit_selected(draft => draft.nudge_selected(game.farm, way))
}

pub fn remove_junction() { edit_selected(draft => draft.remove_selected()) }
pub fn cut_branch() { edit_selected(draft => draft.cut_selected()) }

pub fn clear() { replace_draft(Draft { cableway: Cableway(game.farm.shed) }) }

pub fn restore(best: Best) {
  replace_draft(Draft { cableway: fitted_to(game.farm, copy best.cableway) })
}

// A stray click doesn't cut a harvest short.
pub fn press(point: Point, slack: Int) {
  if activity.is_harvest_running { return }
  interrupt(:press)
  activity.begin(:holding(Hold { target: target_at(game.farm, game.draft.cableway, point, slack) }))
}

pub fn drag_to(point: Point, slack: Int) {
  target = activity.held else return
  activity.begin(:holding(Hold {
    target,
    dragged: dragged(game.farm, game.draft, target, point, slack),
  }))
}

// A press that was never dragged is a click.
pub fn release() {
  :holding(hold) = copy activity.current else return
  if hold.dragged is some(dropped) { replace_draft(dropped) } else { click(hold.target) }
}

fn click(target: Target) {
  var next = copy game.draft
  if next.click(game.farm, target) { return replace_draft(next) }
  interrupt(:no_room)
  news.announce(:no_room)
}

pub fn cancel_press() {
  if activity.held is not none { activity.drop() }
}
