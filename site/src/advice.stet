// Asking the foreman for advice, and taking it. interruptions.stet lists all that ends it.
import ./activity
import ./adviser { Adviser }
import ./editing
import ./game
import ./interruptions { interrupt }
import ./offer { Offer }

// The search, and then its answer. It isn't an activity, since it outlasts a press on the map.
var adviser: Adviser? = none

// Advice is proved good for whatever farm and cableway it's given. This says they're the player's.
tested claim if @adviser is some(search) {
  search.farm == game.farm
    and search.cableway == game.draft.cableway
    and activity.current is :idle | :holding(_)
}

pub live has_asked = @adviser is not none
pub live is_seeking = @adviser is some(search) and not search.is_done()

pub live offer: Offer? = if @adviser is some(search) and search.is_done() {
  search.best
} else {
  none
}

pub fn request() {
  interrupt(:advise)
  if not game.draft.cableway.is_bare() { @adviser = Adviser(game.farm, game.draft.cableway) }
}

task seek {
  run while @is_seeking

  loop {
    await sleep(4ms)
    if edit @adviser is some(search) { search.think() }
  }
}

pub fn accept() {
  if @offer?.taken(game.farm, game.draft) is some(next) { editing.replace_draft(next) }
}

pub fn end() { @adviser = none }
