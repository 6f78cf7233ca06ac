// The foreman at work on the farm that's open, and the prices that he sets for stars.
import icons { Icon }
import ./cableway { Cableway }
import ./cost { cost, dollars, dollars_text }
import ./foreman { Foreman }
import ./game
import ./saves
import ./stars { three_star_price, two_star_price }

var finished: Foreman? = none
pub var is_plan_shown = false

// A plan for the last farm mustn't be taken for this one's, even for a moment.
pub live plan: Cableway? = if @finished is some(foreman) and foreman.farm == game.farm {
  foreman.plan
} else {
  none
}

pub live quote: Int? = @plan.map(plan => dollars(cost(game.farm, plan)))

task plan_the_farm {
  restart on game.number

  @is_plan_shown = false
  var foreman = Foreman(game.farm)
  while not foreman.is_done() {
    await sleep(20ms)
    foreman.think()
  }

  @finished = foreman
  if @quote is some(quote) { saves.keep_quote(game.number, u32(quote)) }
}

pub view Stars(count: Int) {
  <span class="stars" role="img" aria-label="{count} of 3 stars">
    for star in 1..=3 {
      <span class.earned={star <= count}>"★"</span>
    }
  </span>
}

pub view Targets() {
  <section class="targets" aria-label="Prices to beat">
    if @quote is some(quote) {
      <p class="quote">
        <span>"The foreman's price is " <strong id="quote">{dollars_text(quote)}</strong></span>
        <button
          class="ghost small"
          aria-pressed={@is_plan_shown}
          on.click={@is_plan_shown = not @is_plan_shown}
        >
          <Icon name={icons.eye}/>"Peek"
        </button>
      </p>
      <ul>
        <li><Stars count={1}/>"Every plant"</li>
        <li>
          <Stars count={2}/><span id="two-stars">{dollars_text(two_star_price(quote))}</span>
        </li>
        <li>
          <Stars count={3}/><span id="three-stars">{dollars_text(three_star_price(quote))}</span>
        </li>
      </ul>
    } else {
      <p class="muted">"The foreman is pacing out his own plan…"</p>
    }
  </section>
}
