// Playing by the keyboard.
import widgets/shortcuts { Command, Listener }
import ./activity
import ./advice
import ./aiming
import ./editing
import ./farm { shifted }
import ./game
import ./geometry { Point, meter }
import ./harvest_button
import ./interruptions { interrupt }
import ./lens
import ./shown
import ./tighten_button

// The arrows move the aim in steps of 2 m, so this much slack lets it land on any junction.
const aim_step = 2 * meter
const slack = 150

pub type Shortcut = tighten | advise | accept | harvest | undo | redo | remove | cut | cancel

pub const commands: List<Command<Shortcut>> = [
  Command { id: :tighten, label: "Tighten, or stop", keys: "t" },
  Command { id: :advise, label: "Advise", keys: "a" },
  Command { id: :accept, label: "Do what's advised", keys: "d" },
  Command { id: :harvest, label: "Harvest, or skip", keys: "h" },
  Command { id: :undo, label: "Undo", keys: "mod+z" },
  Command { id: :redo, label: "Redo", keys: "mod+shift+z" },
  Command { id: :remove, label: "Remove the junction", keys: "backspace" },
  Command { id: :cut, label: "Cut the branch", keys: "x" },
  Command { id: :cancel, label: "Call off a drag, advice or a harvest", keys: "escape" },
]

// These do the same as others, so the help leaves them out.
const synonyms: List<Command<Shortcut>> = [
  Command { id: :redo, label: "Redo", keys: "mod+y" },
  Command { id: :remove, label: "Remove the junction", keys: "delete" },
]

var listener = Listener()

pub fn press_anywhere(event: KeyEvent) {
  shortcut = @listener.press(event, commands + synonyms) else return
  if event.repeat and shortcut is not (:undo | :redo) { return }
  match shortcut {
    :tighten => tighten_button.press()
    :advise => advice.request()
    :accept => advice.accept()
    :harvest => harvest_button.press()
    :undo => game.step_back()
    :redo => game.step_forward()
    :remove => editing.remove_junction()
    :cut => editing.cut_branch()
    :cancel => interrupt(:escape)
  }
}

table direction(key: Str) -> (Int, Int)? {
  "ArrowLeft"  => (-1, 0)
  "ArrowRight" => (1, 0)
  "ArrowUp"    => (0, -1)
  "ArrowDown"  => (0, 1)
  else         => none
}

pub fn press_on_map(event: KeyEvent) {
  if event.ctrl or event.meta or event.alt { return }
  aim = aiming.aimed_at else shown.cableway.at(shown.selected)
  if direction(event.key) is some(way) {
    if event.shift { editing.nudge_selected(way) } else { aim_at(shifted(aim, way, aim_step)) }
  } else if event.key == "Enter" or event.key == " " {
    editing.press(aim, slack)
    editing.release()
  } else {
    return
  }

  event.prevent_default()
}

fn aim_at(point: Point) {
  if not activity.is_harvest_running { interrupt(:aim_by_keys) }
  aiming.point_at(point, slack)
  lens.center_on(point)
}
