// A game about laying the cheapest cableway through a banana farm.
import widgets/tooltips { Tooltips }
import ./board { Board }
import ./controls { Tools }
import ./hint { Hint }
import ./ledger { Ledger }

view Page() {
  <main class="game">
    <header class="masthead">
      <h1>"Cableway " <span>"to the Packing Shed"</span></h1>
    </header>
    <Board/>
    <aside class="panel light">
      <Ledger/>
      <Hint/>
      <Tools/>
    </aside>
    <Tooltips/>
  </main>
}
