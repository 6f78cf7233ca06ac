// How the harvest is going, and how it ended.
import ./game
import ./harvest { Harvest }

pub view Outcome(harvest: Harvest) {
  live stranded = harvest.stranded_count()
  live is_over = harvest.is_over()

  <div
    class="outcome notice"
    class.bad={@is_over and @stranded > 0}
    class.good={@is_over and @stranded == 0}
    role="status"
  >
    if not @is_over {
      <h2>"The harvest is riding in…"</h2>
    } else if @stranded > 0 {
      <h2>"{harvest.packed.size} packed, {@stranded} stranded"</h2>
      <p>"Each cross marks a plant with no open cable within 10 m on its side of the ditches."</p>
    } else {
      <h2>"All {harvest.packed.size} bunches packed"</h2>
    }
  </div>
}
