// A game about laying the cheapest cableway through a banana farm.
import widgets/tooltips { Tooltips }
import ./activity
import ./board { Board }
import ./controls { Actions, Tools }
import ./help { HelpButton }
import ./hint { Hint }
import ./keys
import ./ledger { Ledger, YourBest }
import ./outcome { Outcome }
import ./picker { FarmButton }
import ./rival { Targets }
import ./saves

// Nothing is saved except through the logbook's own methods, which have the rules about it.
claim never uses Storage.set except [
  saves.keep_place,
  saves.keep_cableway,
  saves.keep_harvest,
  saves.keep_quote,
]

view Page() {
  <main class="game" on.keydown={keys.press_anywhere(event)}>
    <header class="masthead">
      <h1>"Cableway " <span>"to the Packing Shed"</span></h1>
      <HelpButton/>
    </header>
    <Board/>
    <aside class="panel light">
      // Whatever can change its height comes last, so that no button moves from under the pointer.
      <FarmButton/>
      <Ledger/>
      <Actions/>
      <Tools/>
      <Targets/>
      if activity.harvest is some(harvest) { <Outcome harvest={harvest}/> } else { <Hint/> }
      <YourBest/>
    </aside>
    <Tooltips/>
  </main>
}
