// The farm that's being played, and the player's cableway on it.
import router
import extra/undo
import ./cableway { Cableway }
import ./cost
import ./draft { Draft }
import ./drag { dragged }
import ./generator { FarmNumber, generate }
import ./geometry { Point }
import ./harvest { Harvest }
import ./interruptions { interrupt }
import ./logbook { Best, fitted_to }
import ./news
import ./pickups { find_pickups }
import ./saves
import ./target { Target, target_at }
import ./tightening { Tightening }
import ./track { fault, fits, open_spans }

pub var number: FarmNumber = linked_farm() else saves.book.last_farm
pub live farm = generate(@number)

pub var draft = saved_draft()
var history = undo.History<Draft>.new()

// What's pressed on the map, and the draft that letting go would leave, once it has been dragged.
data Hold { target: Target, dragged: Draft? = none }

// Only one thing happens to the cableway at a time.
type Activity = idle | holding(Hold) | tightening(Tightening) | harvesting(Harvest)

var activity = Activity.idle

// The rules are proved of whatever farm and cableway they're given. These say that they're given
// the player's, so that a harvest can't be credited to another farm or cable.
tested claim if @activity is :harvesting(harvest) {
  harvest.farm == @farm and harvest.cableway == @draft.cableway
}

tested claim if @activity is :tightening(work) {
  work.farm == @farm and work.before == @draft.cableway
}

// Whatever the player has laid can be loaded again.
tested claim fits(@farm, @draft.cableway) and @draft.selected < @draft.cableway.size()

// The page shows an activity's work as it goes, though that's only kept when the activity ends.
live shown = match @activity {
  :holding(hold) => hold.dragged else @draft
  :tightening(work) => Draft { ..@draft, cableway: work.now }
  :idle | :harvesting(_) => @draft
}

pub live is_idle = @activity is :idle
pub live is_tightening = @activity is :tightening(_)
pub live harvest: Harvest? = if @activity is :harvesting(harvest) { harvest } else { none }
pub live is_harvest_running = @harvest is some(harvest) and not harvest.is_over()
pub live held: Target? = if @activity is :holding(hold) { hold.target } else { none }

pub live before_tightening: Cableway? = if @activity is :tightening(work) {
  work.before
} else {
  none
}

pub live cableway = @shown.cableway
pub live selected = @shown.selected
pub live open = open_spans(@farm, @cableway)
pub live pickups = find_pickups(@farm, @cableway)
pub live reached = @pickups.count(pickup => pickup is not none)
pub live bill = cost.bill(@farm, @cableway)

pub live faults = List.filled_by(@cableway.size(), span => {
  if span == 0 { none } else { fault(@farm, @cableway, span) }
})

pub live can_undo = @history.can_undo()
pub live can_redo = @history.can_redo()

fn linked_farm() -> FarmNumber? { FarmNumber.of(try (try router.query("farm")).to_int()) }

fn saved_draft() -> Draft {
  Draft { cableway: fitted_to(@farm, saves.book.entry(@number).cableway) }
}

fn save() { saves.keep_cableway(@number, @draft.cableway) }

// Another tab may have this farm open too. This one takes up whatever that one saves, and drops the
// steps and the activity that it had for the older cable, since they'd be saved over the newer.
task follow_other_tabs {
  restart on saves.book.entry(@number).cableway

  saved = saves.book.entry(@number).cableway else return
  if saved == @draft.cableway or not fits(@farm, saved) { return }
  interrupt(:other_tab)
  @draft = Draft { cableway: saved }
  @history.clear()
}

pub fn open_farm(chosen: FarmNumber) {
  if chosen != @number {
    interrupt(:other_farm)
    @number = chosen
    @draft = saved_draft()
    @history.clear()
    router.replace("?farm={chosen}")
  }

  // It counts as chosen even if a link had opened it already.
  saves.keep_place(chosen)
}

// Selecting a junction changes no cable, so it isn't a step to undo.
fn commit(next: Draft) {
  before = replace(edit @draft, next)
  if before.cableway == next.cableway { return }
  @history.record(before)
  save()
}

pub fn drop_activity() { @activity = :idle }

// A tightening keeps what it has saved so far.
pub fn stop_activity() {
  if replace(edit @activity, :idle) is :tightening(work) {
    commit(Draft { ..@draft, cableway: work.now })
  }
}

// Stopping a tightening changes the draft, so that's done before the edit is worked out.
fn edit_draft(make_edit: fn(edit Draft)) {
  interrupt(:edit_tried)
  var next = copy @draft
  make_edit(edit next)
  if next.cableway != @draft.cableway { interrupt(:edit_made) }
  commit(next)
}

pub fn replace_draft(next: Draft) { edit_draft(draft => draft = next) }

// During a drag the yellow junction is the dragged one, which isn't yet the draft's selection.
fn edit_selected(make_edit: fn(edit Draft)) {
  if @activity is :holding(hold) and hold.dragged is not none { return }
  edit_draft(make_edit)
}

pub fn nudge_selected(way: (Int, Int)) { edit_selected(draft => draft.nudge_selected(@farm, way)) }

pub fn remove_junction() { edit_selected(draft => draft.remove_selected()) }
pub fn cut_branch() { edit_selected(draft => draft.cut_selected()) }

pub fn clear() { replace_draft(Draft { cableway: Cableway(@farm.shed) }) }

pub fn restore(best: Best) {
  replace_draft(Draft { cableway: fitted_to(@farm, copy best.cableway) })
}

pub fn step_back() {
  interrupt(:undo_or_redo)
  if @history.undo(edit @draft) { save() }
}

pub fn step_forward() {
  interrupt(:undo_or_redo)
  if @history.redo(edit @draft) { save() }
}

// A stray click doesn't cut a harvest short.
pub fn press(point: Point, slack: Int) {
  if @is_harvest_running { return }
  interrupt(:press)
  @activity = :holding(Hold { target: target_at(@farm, @draft.cableway, point, slack) })
}

pub fn drag(point: Point, slack: Int) {
  target = @held else return
  @activity = :holding(Hold { target, dragged: dragged(@farm, @draft, target, point, slack) })
}

// A press that was never dragged is a click.
pub fn release() {
  :holding(hold) = copy @activity else return
  if hold.dragged is some(dropped) { replace_draft(dropped) } else { click(hold.target) }
}

fn click(target: Target) {
  var next = copy @draft
  if next.click(@farm, target) { return replace_draft(next) }
  interrupt(:no_room)
  news.announce(:no_room)
}

pub fn cancel_press() {
  if @held is not none { drop_activity() }
}

pub fn toggle_tightening() {
  was_tightening = @is_tightening
  interrupt(:tighten)
  if not was_tightening and not @draft.cableway.is_bare() {
    @activity = :tightening(Tightening(@farm, @draft.cableway))
  }
}

task tighten {
  run while @is_tightening

  loop {
    _ = await Window.next_frame()
    if edit @activity is :tightening(work) { work.advance() }
    if @activity is :tightening(work) and work.ending(@draft.selected) is some((next, report)) {
      @activity = :idle
      commit(next)
      news.announce(:tightened(report))
    }
  }
}

pub fn start_or_skip_harvest() {
  if @is_harvest_running {
    if edit @activity is :harvesting(harvest) { harvest.finish() }
    record_if_complete()
  } else {
    interrupt(:harvest)
    if not @draft.cableway.is_bare() { @activity = :harvesting(Harvest(@farm, @draft.cableway)) }
  }
}

fn record_if_complete() {
  if @harvest is some(harvest) and harvest.receipt() is some(receipt) {
    saves.keep_harvest(@number, receipt)
  }
}

task bring_in_harvest {
  run while @is_harvest_running

  var last_frame = await Window.next_frame()
  loop {
    now = await Window.next_frame()

    // A hidden tab gets no frames, so a long gap counts as a short one.
    elapsed = (now - last_frame).round().to_int_clamped(0, 250)
    last_frame = now
    if edit @activity is :harvesting(harvest) { harvest.advance(elapsed) }
    record_if_complete()
  }
}
