// The figures beside the map.
import ./cost { money }
import ./game
import ./saves

pub view Ledger() {
  live plants = game.farm.plants.size
  live decimeters = (game.bill.length + 5) / 10

  <section class="ledger" aria-label="The bill">
    <p class="line">
      <span>"Plants in reach"</span>
      <strong id="reached">"{game.reached} of {@plants}"</strong>
    </p>
    <progress aria-label="Plants in reach" max={@plants} value={game.reached}></progress>
    <p class="line item">
      <span>"{@decimeters / 10}.{@decimeters % 10} m of cable"</span>
      <span>{money(game.bill.cable_cost())}</span>
    </p>
    <p class="line item">
      <span>{game.bill.crossings.with_noun("ditch crossing")}</span>
      <span>{money(game.bill.crossing_cost())}</span>
    </p>
    <p class="line total">
      <span>"Cost"</span>
      <strong id="cost">{money(game.bill.total())}</strong>
    </p>
  </section>
}

pub view YourBest() {
  if saves.book.entry(game.number).best is some(best) {
    <p class="line best">
      <span id="best">"Your best is ${best.price.with_commas()}"</span>
      if best.cableway != game.cableway {
        <button class="link" on.click={game.restore(best)}>"Lay it again"</button>
      }
    </p>
  }
}
