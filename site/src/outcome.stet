// How the harvest is going, and how it ended.
import ./cost { dollars_text }
import ./game
import ./generator { farm_count }
import ./harvest { Harvest }
import ./rival { Stars }
import ./stars { stars_for, three_star_price, two_star_price }

pub view Outcome(harvest: Harvest) {
  live stranded = harvest.stranded_count()
  live is_over = harvest.is_over()

  <div
    class="outcome notice"
    class.bad={@is_over and @stranded > 0}
    class.good={@is_over and @stranded == 0}
    role="status"
  >
    if not @is_over {
      <h2>"The harvest is riding in…"</h2>
    } else if @stranded > 0 {
      <h2>"{harvest.packed.size} packed, {@stranded} stranded"</h2>
      <p>"Each cross marks a plant with no open cable within 10 m over dry ground."</p>
    } else {
      <h2>"All {harvest.packed.size} bunches packed"</h2>
      if harvest.receipt() is some(receipt) and rival.quote is some(quote) {
        <Verdict price={receipt.price} quote={quote}/>
      }
      if game.number < farm_count {
        <button class="small" on.click={game.open_farm(game.number + 1)}>"Next farm"</button>
      }
    }
  </div>
}

view Verdict(price: Int, quote: Int) {
  <p class="rating"><Stars count={stars_for(price, quote)}/></p>
  <p>{remark(price, quote)}</p>
}

fn remark(price: Int, quote: Int) -> Text {
  match stars_for(price, quote) {
    1 => "Save {dollars_text(price - two_star_price(quote))} for another star."
    2 => "Save {dollars_text(price - three_star_price(quote))} for another star."
    _ if price < quote => "You beat the foreman by {dollars_text(quote - price)}!"
    _ if price == quote => "You matched the foreman to the dollar."
    else => "That's only {dollars_text(price - quote)} over the foreman's price."
  }
}

expect remark(1101, 1000) == "Save $1 for another star."
expect remark(1100, 1000) == "Save $80 for another star."
expect remark(1020, 1000) == "That's only $20 over the foreman's price."
expect remark(1000, 1000) == "You matched the foreman to the dollar."
expect remark(993, 1000) == "You beat the foreman by $7!"
