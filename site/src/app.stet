// A game about laying the cheapest cableway through a banana farm.
import widgets/toasts { ToastList }
import widgets/tooltips { Tooltips }
import ./board { Board }
import ./controls { Actions, Tools }
import ./game
import ./help { HelpButton }
import ./hint { Hint }
import ./keys
import ./ledger { Ledger }
import ./outcome { Outcome }
import ./picker { FarmButton }
import ./rival { Targets }

view Page() {
  <main class="game" on.keydown={keys.press_anywhere(event)}>
    <header class="masthead">
      <h1>"Cableway " <span>"to the Packing Shed"</span></h1>
      <HelpButton/>
    </header>
    <Board/>
    <aside class="panel light">
      <FarmButton/>
      <Ledger/>
      <Targets/>
      if game.harvest is some(harvest) { <Outcome harvest={harvest}/> } else { <Hint/> }
      <Actions/>
      <Tools/>
    </aside>
    <Tooltips/>
    <ToastList/>
  </main>
}
