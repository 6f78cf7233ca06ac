// What's being done with the cableway: a press or a drag, a tightening or a harvest.
import ./draft { Draft }
import ./game
import ./harvest { Harvest }
import ./target { Target }
import ./tightening { Tightening }

// What's pressed on the map, and the draft that letting go would leave, once it has been dragged.
pub data Hold { target: Target, dragged: Draft? = none }

// Only one thing happens to the cableway at a time.
pub type Activity = idle | holding(Hold) | tightening(Tightening) | harvesting(Harvest)

pub var current = Activity.idle

// The rules are proved of whatever farm and cableway they're given. These say that they're given
// the player's, so that a harvest can't be credited to another farm or cable.
tested claim if @current is :harvesting(harvest) {
  harvest.farm == game.farm and harvest.cableway == game.draft.cableway
}

tested claim if @current is :tightening(work) {
  work.farm == game.farm and work.before == game.draft.cableway
}

pub live is_idle = @current is :idle
pub live held: Target? = if @current is :holding(hold) { hold.target } else { none }
pub live is_tightening = @current is :tightening(_)
pub live harvest: Harvest? = if @current is :harvesting(harvest) { harvest } else { none }
pub live is_harvest_running = @harvest is some(harvest) and not harvest.is_over()

pub fn begin(take next: Activity) { @current = next }
pub fn update(carry_on: fn(edit Activity)) { carry_on(edit @current) }

// A tightening keeps what it has saved so far.
pub fn stop() {
  if replace(edit @current, :idle) is :tightening(work) {
    game.commit(Draft { ..game.draft, cableway: work.now })
  }
}

// This keeps nothing.
pub fn drop() { @current = :idle }
