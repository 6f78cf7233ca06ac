// The farm that's being played, and the player's cableway on it.
import extra/undo
import ./cableway { Cableway }
import ./cost
import ./draft { Draft, Target }
import ./generator { FarmNumber, generate }
import ./pickups { find_pickups }
import ./track { fault, open_spans }

pub var number: FarmNumber = 1
pub live farm = generate(@number)

pub var draft = Draft { cableway: Cableway(@farm.shed) }
var history = undo.History<Draft>.new()

pub live cableway = @draft.cableway
pub live selected = @draft.selected
pub live open = open_spans(@farm, @cableway)
pub live pickups = find_pickups(@farm, @cableway)
pub live reached = @pickups.count(pickup => pickup is not none)
pub live bill = cost.bill(@farm, @cableway)

pub live faults = List.filled_by(@cableway.size(), span => {
  if span == 0 { none } else { fault(@farm, @cableway, span) }
})

pub live can_undo = @history.can_undo()
pub live can_redo = @history.can_redo()

// Selecting a junction changes no cable, so it isn't a step to undo.
fn commit(next: Draft) {
  if next.cableway != @draft.cableway { @history.record(@draft) }
  @draft = next
}

fn change(make_change: fn(edit Draft)) {
  var next = copy @draft
  make_change(edit next)
  commit(next)
}

pub fn click(target: Target) { change(draft => draft.click(@farm, target)) }
pub fn remove_junction() { change(draft => draft.remove_selected()) }
pub fn cut_branch() { change(draft => draft.cut_selected()) }
pub fn clear() { commit(Draft { cableway: Cableway(@farm.shed) }) }
pub fn step_back() { @history.undo(edit @draft) }
pub fn step_forward() { @history.redo(edit @draft) }
