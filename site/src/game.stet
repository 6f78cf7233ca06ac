// The farm that's being played, and the player's cableway on it.
import router
import extra/undo
import ./adviser { Adviser }
import ./cableway { Cableway }
import ./cost
import ./draft { Draft }
import ./drag { dragged }
import ./generator { FarmNumber, generate }
import ./geometry { Point }
import ./harvest { Harvest }
import ./logbook { Best, fitted_to }
import ./offer { Offer }
import ./pickups { find_pickups }
import ./saves
import ./target { Target, target_at }
import ./tightening { Report, Tightening }
import ./track { fault, fits, open_spans }

pub var number: FarmNumber = linked_farm() else saves.book.last_farm
pub live farm = generate(@number)

pub var draft = saved_draft()
var history = undo.History<Draft>.new()

// What's pressed on the map, and the draft that letting go would leave, once it has been dragged.
data Hold { target: Target, dragged: Draft? = none }

// What has just happened, which is shown in the hint's place for a while.
pub type News = tightened(Report) | no_room

pub var news: News? = none

// Only one thing happens to the cableway at a time.
type Activity = idle | holding(Hold) | tightening(Tightening) | harvesting(Harvest)

var activity = Activity.idle

// The search for advice, and then its answer. It isn't an activity, since it outlasts a press on
// the map, which may only be the start of a pinch.
var adviser: Adviser? = none

// The rules are proved of whatever farm and cableway they're given. These say that they're given
// the player's, so that a harvest can't be credited to another farm or cable.
tested claim if @activity is :harvesting(harvest) {
  harvest.farm == @farm and harvest.cableway == @draft.cableway
}

tested claim if @activity is :tightening(work) {
  work.farm == @farm and work.before == @draft.cableway
}

tested claim if @adviser is some(search) {
  search.farm == @farm and search.cableway == @draft.cableway and @activity is :idle | :holding(_)
}

// Whatever the player has laid can be loaded again.
tested claim fits(@farm, @draft.cableway) and @draft.selected < @draft.cableway.size()

// The page shows an activity's work as it goes, though that's only kept when the activity ends.
live shown = match @activity {
  :holding(hold) => hold.dragged else @draft
  :tightening(work) => Draft { ..@draft, cableway: work.now }
  :idle | :harvesting(_) => @draft
}

pub live is_idle = @activity is :idle
pub live is_tightening = @activity is :tightening(_)
pub live harvest: Harvest? = if @activity is :harvesting(harvest) { harvest } else { none }
pub live is_harvest_running = @harvest is some(harvest) and not harvest.is_over()
pub live held: Target? = if @activity is :holding(hold) { hold.target } else { none }

pub live has_asked = @adviser is not none
pub live is_seeking_advice = @adviser is some(search) and not search.is_done()

pub live offer: Offer? = if @adviser is some(search) and search.is_done() {
  search.best
} else {
  none
}

pub live before_tightening: Cableway? = if @activity is :tightening(work) {
  work.before
} else {
  none
}

pub live cableway = @shown.cableway
pub live selected = @shown.selected
pub live open = open_spans(@farm, @cableway)
pub live pickups = find_pickups(@farm, @cableway)
pub live reached = @pickups.count(pickup => pickup is not none)
pub live bill = cost.bill(@farm, @cableway)

pub live faults = List.filled_by(@cableway.size(), span => {
  if span == 0 { none } else { fault(@farm, @cableway, span) }
})

pub live can_undo = @history.can_undo()
pub live can_redo = @history.can_redo()

fn linked_farm() -> FarmNumber? { FarmNumber.of(try (try router.query("farm")).to_int()) }

fn saved_draft() -> Draft {
  Draft { cableway: fitted_to(@farm, saves.book.entry(@number).cableway) }
}

fn save() { saves.keep_cableway(@number, @draft.cableway) }

// Another tab may have this farm open too. This one takes up whatever that one saves, and drops the
// steps and the activity that it had for the older cable, since they'd be saved over the newer.
task follow_other_tabs {
  restart on saves.book.entry(@number).cableway

  saved = saves.book.entry(@number).cableway else return
  if saved == @draft.cableway or not fits(@farm, saved) { return }
  @activity = :idle
  @news = none
  @adviser = none
  @draft = Draft { cableway: saved }
  @history.clear()
}

pub fn open_farm(chosen: FarmNumber) {
  if chosen != @number {
    interrupt()
    @number = chosen
    @draft = saved_draft()
    @history.clear()
    router.replace("?farm={chosen}")
  }

  // It counts as chosen even if a link had opened it already.
  saves.keep_place(chosen)
}

// Selecting a junction changes no cable, so it isn't a step to undo.
fn commit(next: Draft) {
  before = replace(edit @draft, next)
  if before.cableway == next.cableway { return }
  @adviser = none
  @history.record(before)
  save()
}

// Ends whatever is going on, advice included.
pub fn interrupt() {
  end_activity()
  @adviser = none
}

// A drag is dropped, but tightening keeps what it has saved so far. Everything that changes the
// draft calls this first.
pub fn end_activity() {
  @news = none
  if replace(edit @activity, :idle) is :tightening(work) {
    commit(Draft { ..@draft, cableway: work.now })
  }
}

fn change(make_change: fn(edit Draft)) {
  end_activity()
  var next = copy @draft
  make_change(edit next)
  commit(next)
}

// During a drag the yellow junction is the dragged one, which isn't yet the draft's selection.
fn change_selected(make_change: fn(edit Draft)) {
  if @activity is :holding(hold) and hold.dragged is not none { return }
  change(make_change)
}

pub fn nudge_selected(way: (Int, Int)) {
  change_selected(draft => draft.nudge_selected(@farm, way))
}

pub fn remove_junction() { change_selected(draft => draft.remove_selected()) }
pub fn cut_branch() { change_selected(draft => draft.cut_selected()) }

pub fn clear() {
  change(draft => draft = Draft { cableway: Cableway(@farm.shed) })
}

pub fn restore(best: Best) {
  change(draft => draft = Draft { cableway: fitted_to(@farm, copy best.cableway) })
}

pub fn step_back() {
  interrupt()
  if @history.undo(edit @draft) { save() }
}

pub fn step_forward() {
  interrupt()
  if @history.redo(edit @draft) { save() }
}

// A stray click doesn't cut a harvest short.
pub fn press(point: Point, slack: Int) {
  if @is_harvest_running { return }
  end_activity()
  @activity = :holding(Hold { target: target_at(@farm, @draft.cableway, point, slack) })
}

pub fn drag(point: Point, slack: Int) {
  target = @held else return
  @activity = :holding(Hold { target, dragged: dragged(@farm, @draft, target, point, slack) })
}

// A press that was never dragged is a click.
pub fn release() {
  :holding(hold) = copy @activity else return
  change(draft => match hold.dragged {
    some(dropped) => draft = dropped
    none => if not draft.click(@farm, hold.target) {
      @adviser = none
      announce(:no_room)
    }
  })
}

pub fn cancel_press() {
  if @held is not none { end_activity() }
}

pub fn toggle_tightening() {
  was_tightening = @is_tightening
  interrupt()
  if not was_tightening and not @draft.cableway.is_bare() {
    @activity = :tightening(Tightening(@farm, @draft.cableway))
  }
}

task tighten {
  run while @is_tightening

  loop {
    _ = await Window.next_frame()
    if edit @activity is :tightening(work) { work.advance() }
    if @activity is :tightening(work) and work.ending(@draft.selected) is some((next, report)) {
      @activity = :idle
      commit(next)
      announce(:tightened(report))
    }
  }
}

action announce(latest: News) {
  restart if running

  @news = latest
  await sleep(5s)
  @news = none
}

pub fn ask_for_advice() {
  interrupt()
  if not @draft.cableway.is_bare() { @adviser = Adviser(@farm, @draft.cableway) }
}

task seek_advice {
  run while @is_seeking_advice

  loop {
    await sleep(4ms)
    if edit @adviser is some(search) { search.think() }
  }
}

pub fn take_advice() {
  next = @offer?.taken(@farm, @draft) else return
  change(draft => draft = next)
}

pub fn start_or_skip_harvest() {
  if @is_harvest_running {
    if edit @activity is :harvesting(harvest) { harvest.finish() }
    record_if_complete()
  } else {
    interrupt()
    if not @draft.cableway.is_bare() { @activity = :harvesting(Harvest(@farm, @draft.cableway)) }
  }
}

fn record_if_complete() {
  if @harvest is some(harvest) and harvest.receipt() is some(receipt) {
    saves.keep_harvest(@number, receipt)
  }
}

task bring_in_harvest {
  run while @is_harvest_running

  var last_frame = await Window.next_frame()
  loop {
    now = await Window.next_frame()

    // A hidden tab gets no frames, so a long gap counts as a short one.
    elapsed = (now - last_frame).round().to_int_clamped(0, 250)
    last_frame = now
    if edit @activity is :harvesting(harvest) { harvest.advance(elapsed) }
    record_if_complete()
  }
}
