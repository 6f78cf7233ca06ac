// How to play.
import icons { Icon }
import widgets/dialog { Dialog }
import widgets/shortcuts
import ./cost { crossing_price, meter_price, money }
import ./keys

pub view HelpButton() {
  var is_open = false

  <button class="ghost opener" on.click={@is_open = true}>
    <Icon name={icons.circle_question_mark}/>"How to play"
  </button>
  if @is_open { <Help on.close={@is_open = false}/> }
}

view Help(on.close) {
  <Dialog class="help" aria-label="How to play" on.close={on.close()}>
    <header>
      <h2>"How to play"</h2>
      <button class="ghost icon" aria-label="Close" on.click={on.close()}>
        <Icon name={icons.x}/>
      </button>
    </header>
    <p>
      "A bunch of bananas is too heavy to carry far, so it rides to the shed on an overhead cable. "
      "Lay the cheapest cableway that reaches every plant."
    </p>
    <div class="parts">
      <section>
        <h3>"The rules"</h3>
        <ul>
          <li>
            <b>"Pass close."</b>
            " A bunch is carried 10 m at most. It's never carried over any part of a ditch, or hung above one."
          </li>
          <li>
            <b>"Merge gently."</b>
            " Toward the shed, no turn may be over 60°, and no span under 4 m. Red cable carries nothing."
          </li>
          <li>
            <b>"Spend little."</b>
            " Cable is {money(meter_price)} a meter. Each stretch of a span that's over a ditch is {money(crossing_price)} more, even if it only clips the brown edge. Junctions are free."
          </li>
        </ul>
        <h3>"Laying cable"</h3>
        <ul>
          <li>
            "Click the ground to lay a span from the yellow junction. Its pale fan shows the gentle turns."
          </li>
          <li>
            "Click a junction or a span to branch from there. A click on a span never closes cable, strands a plant or adds a crossing. Its junction moves by up to 1 m to avoid that, or else you're told that there's no room."
          </li>
          <li>
            "Drag a junction to move it, or drop it on another to join them. Farther out on its own branch, it can join only the next one."
          </li>
          <li>
            "Drop a junction on another span, and the spans beyond it lead there instead. It only moves if it has none, or if that span is its own or farther out on its branch."
          </li>
          <li>
            "Tighten slides your junctions, but never changes which branches join. It may leave a branch that has a red span longer than it need be."
          </li>
          <li>
            "If it runs to its end, Tighten also takes out spare junctions, where just one open span leads in and turns by less than 3°. One stays if losing it would strand a plant, make a turn too sharp, add a crossing or bring the cost over what it was before Tighten. One Undo takes it all back."
          </li>
        </ul>
        <h3>"Advice"</h3>
        <ul>
          <li>
            "Advise asks the foreman for the one change that saves most: to cut a branch, remove a junction, or rejoin a branch somewhere else. It never strands a plant or closes a span."
          </li>
          <li>
            "Cable that would go is crossed out, and new cable is hollow and blue. Choose Do it or Leave it. Any edit also ends the offer."
          </li>
        </ul>
      </section>
      <section>
        <h3>"Keys"</h3>
        <p>
          "On the map, the arrows aim and Enter clicks. With Shift, the arrows move the junction. During a drag, Remove, Cut and Shift with an arrow do nothing."
        </p>
        <shortcuts.Sheet commands={keys.commands}/>
      </section>
    </div>
  </Dialog>
}
