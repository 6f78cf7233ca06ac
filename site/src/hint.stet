// One or two sentences on what to do next, or on what Tighten has just done.
import ./game

live left = game.farm.plants.size - game.reached
live first_fault = game.faults.filter_map(fault => fault).first().map(fault => copy fault)

live advice: Text = match @first_fault {
  some(:sharp) =>
    "Bunches can't take a turn of over 60°. Drag the junction back toward the shed, or try Tighten."
  some(:short) => "A span must be at least 4 m long. Drag its junctions apart, or remove one."
  some(:wet) => "A post can't stand in a ditch. Drag it onto the bank."
  none if game.cableway.is_bare() =>
    "Click the field to lay cable from the shed. It has to pass within 10 m of every plant."
  none if @left > 0 => "{@left.with_noun("plant")} to go. Click to carry on, or click the cable to start a branch there."
  none => "Every plant is in reach. Tighten the cable to save money, and then bring in the harvest."
}

live report: Text? = match game.just_saved {
  some(saved) if saved > 0 => "Tightening saved ${saved.with_commas()}."
  some(_) => "Tightening found nothing to save. Try joining the branches another way."
  none => none
}

pub view Hint() {
  <div
    class="notice"
    class.bad={@first_fault is not none and @report is none}
    class.good={game.just_saved is some(saved) and saved > 0}
    role="status"
  >
    <p class="hint" class.set-aside={@report is not none}>{@advice}</p>
    if @report is some(report) { <p class="report">{report}</p> }
  </div>
}
