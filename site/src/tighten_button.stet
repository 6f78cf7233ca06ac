// What the Tighten button does. It runs a tightening a round in each frame, or stops one.
import ./activity
import ./game
import ./interruptions { interrupt }
import ./news
import ./tightening { Tightening }

pub fn press() {
  was_tightening = activity.is_tightening
  interrupt(:tighten)
  if not was_tightening and not game.draft.cableway.is_bare() {
    activity.begin(:tightening(Tightening(game.farm, game.draft.cableway)))
  }
}

task run_rounds {
  run while activity.is_tightening

  loop {
    _ = await Window.next_frame()
    activity.update(current => if edit current is :tightening(work) { work.advance() })
    if activity.current is :tightening(work)
        and work.ending(game.draft.selected) is some((next, report)) {
      activity.drop()
      game.commit(next)
      news.announce(:tightened(report))
    }
  }
}
