// One or two sentences on what to do next.
import ./game

live left = game.farm.plants.size - game.reached
live first_fault = game.faults.filter_map(fault => fault).first().map(fault => copy fault)

live advice: Text = match @first_fault {
  some(:sharp) =>
    "Bunches can't take a turn of over 60°. Drag the junction back toward the shed, or try Tighten."
  some(:short) => "A span must be at least 4 m long. Drag its junctions apart, or remove one."
  some(:wet) => "A post can't stand in a ditch. Drag it onto the bank."
  none if game.cableway.is_bare() =>
    "Click the field to lay cable from the shed. It has to pass within 10 m of every plant."
  none if @left > 0 => "{@left.with_noun("plant")} to go. Click to carry on, or click the cable to start a branch there."
  none => "Every plant is in reach. Tighten the cable to save money, and then bring in the harvest."
}

pub view Hint() {
  <p class="hint notice" class.bad={@first_fault is not none} role="status">{@advice}</p>
}
