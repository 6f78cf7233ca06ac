// The buttons that change the cableway.
import icons { Icon }
import ./activity
import ./advice
import ./cableway { shed }
import ./editing
import ./game
import ./harvest_button
import ./shown
import ./tighten_button

pub view Tools() {
  <div class="tools" role="group" aria-label="Edit the cableway">
    <button class="ghost" disabled={not game.can_undo} on.click={game.step_back()}>
      <Icon name={icons.undo_2}/>"Undo"
    </button>
    <button class="ghost" disabled={not game.can_redo} on.click={game.step_forward()}>
      <Icon name={icons.redo_2}/>"Redo"
    </button>
    <button
      class="ghost"
      data-tip="Take out the selected junction"
      disabled={shown.selected == shed}
      on.click={editing.remove_junction()}
    >
      <Icon name={icons.circle_minus}/>"Remove"
    </button>
    <button
      class="ghost"
      data-tip="Take out the selected junction and everything beyond it"
      disabled={shown.selected == shed}
      on.click={editing.cut_branch()}
    >
      <Icon name={icons.scissors}/>"Cut"
    </button>
    <button class="ghost" disabled={shown.cableway.is_bare()} on.click={editing.clear()}>
      <Icon name={icons.trash_2}/>"Clear"
    </button>
  </div>
}

pub view Actions() {
  <div class="actions">
    <button
      data-tip="Slide the junctions to save cable"
      disabled={shown.cableway.is_bare()}
      on.click={tighten_button.press()}
    >
      if activity.is_tightening {
        <Icon name={icons.square}/>"Stop"
      } else {
        <Icon name={icons.shrink}/>"Tighten"
      }
    </button>
    <button
      data-tip="Ask the foreman for one change that saves money"
      disabled={shown.cableway.is_bare()}
      on.click={advice.request()}
    >
      <Icon name={icons.lightbulb}/>"Advise"
    </button>
    <button class="primary" disabled={shown.cableway.is_bare()} on.click={harvest_button.press()}>
      if activity.is_harvest_running {
        <Icon name={icons.fast_forward}/>"Skip"
      } else {
        <Icon name={icons.banana}/>"Harvest"
      }
    </button>
  </div>
}
