// The farm that's being played, and the player's cableway on it. Each change to that is saved, and
// can be undone.
import router
import extra/undo
import ./draft { Draft }
import ./generator { FarmNumber, generate }
import ./interruptions { interrupt }
import ./logbook { fitted_to }
import ./saves
import ./track { fits }

pub var number: FarmNumber = linked_farm() else saves.book.last_farm
pub live farm = generate(@number)

pub var draft = saved_draft()
var history = undo.History<Draft>.new()

// Whatever the player has laid can be loaded again.
tested claim fits(@farm, @draft.cableway) and @draft.selected < @draft.cableway.size()

pub live can_undo = @history.can_undo()
pub live can_redo = @history.can_redo()

fn linked_farm() -> FarmNumber? { FarmNumber.of(try (try router.query("farm")).to_int()) }

fn saved_draft() -> Draft {
  Draft { cableway: fitted_to(@farm, saves.book.entry(@number).cableway) }
}

fn save() { saves.keep_cableway(@number, @draft.cableway) }

// Another tab may have this farm open too. This one takes up whatever that one saves, and drops the
// steps and the activity that it had for the older cable, since they'd be saved over the newer.
task follow_other_tabs {
  restart on saves.book.entry(@number).cableway

  saved = saves.book.entry(@number).cableway else return
  if saved == @draft.cableway or not fits(@farm, saved) { return }
  interrupt(:other_tab)
  @draft = Draft { cableway: saved }
  @history.clear()
}

pub fn open_farm(chosen: FarmNumber) {
  if chosen != @number {
    interrupt(:other_farm)
    @number = chosen
    @draft = saved_draft()
    @history.clear()
    router.replace("?farm={chosen}")
  }

  // It counts as chosen even if a link had opened it already.
  saves.keep_place(chosen)
}

// Whatever was going on has to have ended first. Selecting a junction changes no cable, so it isn't
// a step to undo.
pub fn commit(next: Draft) {
  before = replace(edit @draft, next)
  if before.cableway == next.cableway { return }
  @history.record(before)
  save()
}

pub fn step_back() {
  interrupt(:undo_or_redo)
  if @history.undo(edit @draft) { save() }
}

pub fn step_forward() {
  interrupt(:undo_or_redo)
  if @history.redo(edit @draft) { save() }
}
