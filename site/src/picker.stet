// Choosing a farm.
import icons { Icon }
import widgets/dialog { Dialog }
import ./cost { dollars_text }
import ./farm { height, shed_height, shed_width, width }
import ./game
import ./generator { FarmNumber, farm_name, generate, farm_count }
import ./logbook { fitted_to }
import ./paths { dots, segments }
import ./rival { Stars }
import ./saves

const first_farms: List<FarmNumber> = [1, 2, 3, 4, 5, 6, 7, 8]

// The first farms, and then any others that have been worked on.
live listed: List<FarmNumber> = first_farms
  + saves.book.entries
    .filter(entry => not first_farms.has(entry.number) and entry.cableway is not none)
    .map(entry => entry.number)
    .sorted()

pub view FarmButton() {
  var is_choosing = false

  <button class="current" aria-haspopup="dialog" on.click={@is_choosing = true}>
    <span id="farm">"Farm {game.number}: {farm_name(game.number)}"</span>
    <Stars count={saves.book.entry(game.number).stars()}/>
    <Icon name={icons.chevron_down}/>
  </button>
  if @is_choosing { <Picker on.close={@is_choosing = false}/> }
}

view Picker(on.close) {
  var typed: FarmNumber? = none

  fn choose(number: FarmNumber) {
    game.open_farm(number)
    on.close()
  }

  <Dialog class="picker" aria-label="Choose a farm" on.close={on.close()}>
    <header>
      <h2>"Choose a farm"</h2>
      <button class="ghost icon" aria-label="Close" on.click={on.close()}>
        <Icon name={icons.x}/>
      </button>
    </header>
    <div class="farms">
      for number in @listed { <Tile number={number} on.choose={choose(number)}/> }
    </div>
    <form on.submit={if @typed is some(number) { choose(number) }}>
      <label>
        "Or any farm up to {farm_count}" <input inputmode="numeric" value={edit @typed}/>
      </label>
      <button disabled={@typed is none}>"Go"</button>
      <button type="button" on.click={choose(1 + Random.below(farm_count))}>
        <Icon name={icons.dices}/>"Surprise me"
      </button>
    </form>
  </Dialog>
}

view Tile(number: FarmNumber, on.choose) {
  live farm = generate(number)
  live entry = saves.book.entry(number)

  <button class="plain tile" aria-current={number == game.number} on.click={on.choose()}>
    <svg viewBox="0 0 {width} {height}" aria-hidden="true">
      <path class="ditch" d={segments(@farm.ditches)}/>
      <path class="plants" d={dots(@farm.plants)}/>
      <path class="cable" d={segments(fitted_to(@farm, @entry.cableway).lines())}/>
      <rect
        class="shed"
        x={@farm.shed.x - shed_width}
        y={@farm.shed.y - shed_height / 2}
        width={shed_width}
        height={shed_height}
      />
    </svg>
    <strong>"{number}. {farm_name(number)}"</strong>
    <span class="score">
      <Stars count={@entry.stars()}/>
      if @entry.best is some(best) { <small>{dollars_text(best.price)}</small> }
    </span>
  </button>
}
