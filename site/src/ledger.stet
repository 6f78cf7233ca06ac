// The figures beside the map.
import ./cost { dollars_text, money }
import ./editing
import ./game
import ./saves
import ./shown

pub view Ledger() {
  live plants = game.farm.plants.size
  live decimeters = (shown.bill.length + 5) / 10

  <section class="ledger" aria-label="The bill">
    <p class="line">
      <span>"Plants in reach"</span>
      <strong id="reached">"{shown.reached} of {@plants}"</strong>
    </p>
    <progress aria-label="Plants in reach" max={@plants} value={shown.reached}></progress>
    <p class="line item">
      <span>"{@decimeters / 10}.{@decimeters % 10} m of cable"</span>
      <span>{money(shown.bill.cable_cost())}</span>
    </p>
    <p class="line item">
      <span>{shown.bill.crossings.with_noun("ditch crossing")}</span>
      <span>{money(shown.bill.crossing_cost())}</span>
    </p>
    <p class="line total">
      <span>"Cost"</span>
      <strong id="cost">{money(shown.bill.total())}</strong>
    </p>
  </section>
}

pub view YourBest() {
  if saves.book.entry(game.number).best is some(best) {
    <p class="line best">
      <span id="best">"Your best is {dollars_text(best.price)}"</span>
      if best.cableway != shown.cableway {
        <button class="link" on.click={editing.restore(best)}>"Lay it again"</button>
      }
    </p>
  }
}
