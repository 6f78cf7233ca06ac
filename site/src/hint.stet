// One or two sentences on what to do next, on what has just happened, or on the foreman's advice.
import ./activity
import ./advice
import ./change { Change }
import ./cost { dollars_text }
import ./game
import ./interruptions { interrupt }
import ./news
import ./shown
import ./tightening { Report }

live left = game.farm.plants.size - shown.reached
live first_fault = shown.faults.filter_map(fault => fault).first().map(fault => copy fault)

live next_step: Text = match @first_fault {
  some(:sharp) =>
    "Bunches can't take a turn of over 60°. Drag the junction back toward the shed, or try Tighten."
  some(:short) => "A span must be at least 4 m long. Drag its junctions apart, or remove one."
  some(:wet) => "A post can't stand in a ditch. Drag it onto the bank."
  none if shown.cableway.is_bare() =>
    "Click the field to lay cable from the shed. It has to pass within 10 m of every plant."
  none if @left > 0 => "{@left.with_noun("plant")} to go. Click to carry on, or click the cable to start a branch there."
  none => "Every plant is in reach. Tighten the cable to save money, and then bring in the harvest."
}

// The news or the advice, either of which takes the hint's place.
live message: Text? = match news.latest {
  some(:tightened(report)) => summary(report)
  some(:no_room) =>
    "There's no room for a junction just there. Try farther along, or drag the span."
  none if advice.offer is some(offer) =>
    "{wording(offer.change)} to save {dollars_text(offer.saving)}"
  none if advice.is_seeking => "The foreman is looking it over…"
  none if advice.has_asked => "No single change saves money."
  none => none
}

live has_gained =
  news.latest is some(:tightened(report)) and (report.saving > 0 or report.taken_out > 0)

fn summary(report: Report) -> Text {
  saved = "saved {dollars_text(report.saving)}"
  took_out = "took out {report.taken_out.with_noun("spare junction")}"
  match (report.saving > 0, report.taken_out > 0) {
    (true, true) => "Tightening {saved} and {took_out}."
    (true, false) => "Tightening {saved}."
    (false, true) => "Tightening {took_out}."
    (false, false) =>
      "Tightening found nothing to save. Try Advise, which can join the branches another way."
  }
}

table wording(change: Change) -> Str {
  :cut(_)    => "Cut this branch"
  :remove(_) => "Remove this junction"
  :rejoin(_) => "Rejoin this branch"
}

// In a short window the hint's place is out of sight. The page mustn't move under a drag, though.
task show_advice {
  restart on advice.has_asked, advice.is_seeking

  await next_draw()
  if advice.has_asked and activity.is_idle { Window.scroll_into_view("notice") }
}

pub view Hint() {
  <div
    id="notice"
    class="notice"
    class.bad={@first_fault is not none and @message is none}
    class.good={advice.offer is not none or @has_gained}
    role="status"
  >
    <p class="hint" class.set-aside={@message is not none}>{@next_step}</p>
    if @message is some(message) {
      <div class="news">
        <p class="message">{message}</p>
        if advice.offer is not none or advice.is_seeking { <Choices/> }
      </div>
    }
  </div>
}

view Choices() {
  <div class="choices">
    if advice.offer is not none {
      <button class="primary" on.click={advice.accept()}>"Do it"</button>
    }
    <button class="leave" on.click={interrupt(:leave_it)}>"Leave it"</button>
  </div>
}
