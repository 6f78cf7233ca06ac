// The farm that's being played, and the player's cableway on it.
import router
import extra/undo
import ./activity { Hold }
import ./cableway { Cableway }
import ./draft { Draft }
import ./drag { dragged }
import ./generator { FarmNumber, generate }
import ./geometry { Point }
import ./harvest { Harvest }
import ./interruptions { interrupt }
import ./logbook { Best, fitted_to }
import ./news
import ./saves
import ./target { Target, target_at }
import ./tightening { Tightening }
import ./track { fits }

pub var number: FarmNumber = linked_farm() else saves.book.last_farm
pub live farm = generate(@number)

pub var draft = saved_draft()
var history = undo.History<Draft>.new()

// Whatever the player has laid can be loaded again.
tested claim fits(@farm, @draft.cableway) and @draft.selected < @draft.cableway.size()

pub live can_undo = @history.can_undo()
pub live can_redo = @history.can_redo()

fn linked_farm() -> FarmNumber? { FarmNumber.of(try (try router.query("farm")).to_int()) }

fn saved_draft() -> Draft {
  Draft { cableway: fitted_to(@farm, saves.book.entry(@number).cableway) }
}

fn save() { saves.keep_cableway(@number, @draft.cableway) }

// Another tab may have this farm open too. This one takes up whatever that one saves, and drops the
// steps and the activity that it had for the older cable, since they'd be saved over the newer.
task follow_other_tabs {
  restart on saves.book.entry(@number).cableway

  saved = saves.book.entry(@number).cableway else return
  if saved == @draft.cableway or not fits(@farm, saved) { return }
  interrupt(:other_tab)
  @draft = Draft { cableway: saved }
  @history.clear()
}

pub fn open_farm(chosen: FarmNumber) {
  if chosen != @number {
    interrupt(:other_farm)
    @number = chosen
    @draft = saved_draft()
    @history.clear()
    router.replace("?farm={chosen}")
  }

  // It counts as chosen even if a link had opened it already.
  saves.keep_place(chosen)
}

// Selecting a junction changes no cable, so it isn't a step to undo.
pub fn commit(next: Draft) {
  before = replace(edit @draft, next)
  if before.cableway == next.cableway { return }
  @history.record(before)
  save()
}

// Stopping a tightening changes the draft, so that's done before the edit is worked out.
fn edit_draft(make_edit: fn(edit Draft)) {
  interrupt(:edit_tried)
  var next = copy @draft
  make_edit(edit next)
  if next.cableway != @draft.cableway { interrupt(:edit_made) }
  commit(next)
}

pub fn replace_draft(next: Draft) { edit_draft(draft => draft = next) }

// During a drag the yellow junction is the dragged one, which isn't yet the draft's selection.
fn edit_selected(make_edit: fn(edit Draft)) {
  if activity.current is :holding(hold) and hold.dragged is not none { return }
  edit_draft(make_edit)
}

pub fn nudge_selected(way: (Int, Int)) { edit_selected(draft => draft.nudge_selected(@farm, way)) }

pub fn remove_junction() { edit_selected(draft => draft.remove_selected()) }
pub fn cut_branch() { edit_selected(draft => draft.cut_selected()) }

pub fn clear() { replace_draft(Draft { cableway: Cableway(@farm.shed) }) }

pub fn restore(best: Best) {
  replace_draft(Draft { cableway: fitted_to(@farm, copy best.cableway) })
}

pub fn step_back() {
  interrupt(:undo_or_redo)
  if @history.undo(edit @draft) { save() }
}

pub fn step_forward() {
  interrupt(:undo_or_redo)
  if @history.redo(edit @draft) { save() }
}

// A stray click doesn't cut a harvest short.
pub fn press(point: Point, slack: Int) {
  if activity.is_harvest_running { return }
  interrupt(:press)
  activity.begin(:holding(Hold { target: target_at(@farm, @draft.cableway, point, slack) }))
}

pub fn drag(point: Point, slack: Int) {
  target = activity.held else return
  activity.begin(:holding(Hold { target, dragged: dragged(@farm, @draft, target, point, slack) }))
}

// A press that was never dragged is a click.
pub fn release() {
  :holding(hold) = copy activity.current else return
  if hold.dragged is some(dropped) { replace_draft(dropped) } else { click(hold.target) }
}

fn click(target: Target) {
  var next = copy @draft
  if next.click(@farm, target) { return replace_draft(next) }
  interrupt(:no_room)
  news.announce(:no_room)
}

pub fn cancel_press() {
  if activity.held is not none { activity.drop() }
}

pub fn toggle_tightening() {
  was_tightening = activity.is_tightening
  interrupt(:tighten)
  if not was_tightening and not @draft.cableway.is_bare() {
    activity.begin(:tightening(Tightening(@farm, @draft.cableway)))
  }
}

task tighten {
  run while activity.is_tightening

  loop {
    _ = await Window.next_frame()
    activity.update(current => if edit current is :tightening(work) { work.advance() })
    if activity.current is :tightening(work)
        and work.ending(@draft.selected) is some((next, report)) {
      activity.drop()
      commit(next)
      news.announce(:tightened(report))
    }
  }
}

pub fn start_or_skip_harvest() {
  if activity.is_harvest_running {
    activity.update(current => if edit current is :harvesting(harvest) { harvest.finish() })
    record_if_complete()
  } else {
    interrupt(:harvest)
    if not @draft.cableway.is_bare() {
      activity.begin(:harvesting(Harvest(@farm, @draft.cableway)))
    }
  }
}

fn record_if_complete() {
  if activity.harvest is some(harvest) and harvest.receipt() is some(receipt) {
    saves.keep_harvest(@number, receipt)
  }
}

task bring_in_harvest {
  run while activity.is_harvest_running

  var last_frame = await Window.next_frame()
  loop {
    now = await Window.next_frame()

    // A hidden tab gets no frames, so a long gap counts as a short one.
    elapsed = (now - last_frame).round().to_int_clamped(0, 250)
    last_frame = now
    activity.update(current => if edit current is :harvesting(harvest) { harvest.advance(elapsed) })
    record_if_complete()
  }
}
