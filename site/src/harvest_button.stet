// What the Harvest button does. It runs a harvest by the clock, or skips to the end of one.
import ./activity
import ./game
import ./harvest { Harvest }
import ./interruptions { interrupt }
import ./saves

pub fn press() {
  if activity.is_harvest_running {
    activity.update(current => if edit current is :harvesting(harvest) { harvest.finish() })
    record_if_complete()
  } else {
    interrupt(:harvest)
    if not game.draft.cableway.is_bare() {
      activity.begin(:harvesting(Harvest(game.farm, game.draft.cableway)))
    }
  }
}

fn record_if_complete() {
  if activity.harvest is some(harvest) and harvest.receipt() is some(receipt) {
    saves.keep_harvest(game.number, receipt)
  }
}

task bring_in_harvest {
  run while activity.is_harvest_running

  var last_frame = await Window.next_frame()
  loop {
    now = await Window.next_frame()

    // A hidden tab gets no frames, so a long gap counts as a short one.
    elapsed = (now - last_frame).round().to_int_clamped(0, 250)
    last_frame = now
    activity.update(current => if edit current is :harvesting(harvest) { harvest.advance(elapsed) })
    record_if_complete()
  }
}
