# Cableway to the Packing Shed

A puzzle in a web page. Lay the cheapest branching cableway that passes close to every plant on a banana farm, tighten it, and watch the harvest ride in. There are 9,999 generated farms, of which the first eight get harder one by one. A foreman plans each farm too, and you earn stars for coming near his price.

    stet run --watch    # serves it at http://127.0.0.1:8080
    stet test           # needs Node 22.15 or later, and Chromium
    stet prove

It's written in Stet, whose pages are experimental. It has been tried only in Chromium.

## How to play

- Click the ground to lay a span from the yellow junction. Click a junction or a span to branch from there.
- Drag a junction to move it. Drop it on another junction, or on another branch's span, to join them.
- **Tighten** slides the junctions to save cable, and often eases a sharp turn as it does. It then takes out the spare junctions along straight runs. **Harvest** sends the bunches in.
- **Advise**, or the key A, asks the foreman for the one change to your own cableway that saves most. The map shows it, and you choose "Do it" or "Leave it".
- Fingers and the keyboard work too, and "How to play" lists the keys. `?farm=12` in the address opens that farm.

## The rules

The brief is SPEC.md. Where it's silent, these were chosen.

- A ditch counts as it's drawn: all the ground within 1.05 m of its middle line, round its bends and ends too. Its edge is judged to within a centimeter, against the middle of the cable.
- Cable is $10 a meter, and junctions are free. Each separate stretch of a span that's over a ditch is a *crossing*, whether or not it reaches the far bank. It costs $150, and has a trestle at its middle.
- A bunch is carried 10 m at most, in a straight line, and never over any part of a ditch. It can be hung at any of a span's *stops* that isn't above a ditch. They're about half a meter apart at most.
- Cables may cross each other or pass through the shed, and don't join there.
- A span has a *fault* if a bunch would turn by over 60° on leaving it, if it's under 4 m long, or if its post is in a ditch. Spans may enter the shed from any side. A span of no length is under 4 m, and there's no turn into it.
- A post has to be over 1.1 m from the middle of a ditch. That's measured to points half a meter apart at most, so between them it may be up to 5 cm nearer. A post that's aimed at a ditch goes on the bank.
- You may lay a span that has a fault. It's paid for, but it and all that's beyond it are *closed*: they're drawn in red, and no bunch can reach them.
- A click on a span, by mouse, finger or key, never closes open cable, strands a plant or adds a crossing. The junction goes at the stop beside the click, or on the bank if that's in a ditch. If it would do harm there, it goes at a harmless place within 1 m of there, as near the span's line as is found. Drags, and clicks on the ground, may make faults.
- If no such place is found, the cableway, the selection and Undo stay as they are, and "There's no room for a junction just there" shows as Tighten's message does. That's rare, except near a span's end or a ditch.
- Only a drag or the foreman's advice joins two branches. Otherwise, by keys, you cut the branch and lay it again.
- A junction that's dropped on the next one out on its own branch merges with it, at that one's place, and its other branches then lead there too. Dropped on one that's farther out, it goes back. A drag from the shed or the ground that ends on a junction lays nothing.
- A junction that's dropped on another span joins it. A new junction goes where a click would have put it before the drag, or at the stop or bank beside the drop if that click would be refused. The spans that led to the dropped one lead there, and its own span goes. So too for a drag that starts on a span. A nearby junction comes first, and of several spans the nearest counts. It only moves if nothing lies beyond it, or if that span is its own or farther out on its branch.
- Remove, Cut and Shift with an arrow act only on the yellow junction. While something is being dragged they do nothing, and the drag goes on. Escape calls it off. A press that hasn't yet moved isn't a drag, and nor is panning.
- Tighten keeps each plant that it brings into reach, even where letting go would be cheaper.
- A fault on one branch doesn't keep Tighten from pulling in a sound branch that meets it only at the shed. That may wait for the second half of the sliding, since until then what a sound branch saves may be spent on easing a sharp turn. A red span itself may be left longer than it need be, and so may the rest of its branch.
- A junction is *spare* if just one span leads to it, that span is open, and bunches turn there by less than 3°. The shed is never spare. A tightening that runs to its end takes out spare junctions as Remove does, one at a time and the straightest first, and measures the turns afresh after each. Nothing slides afterward. One that's stopped or cut short takes none out.
- Tightening does no harm, and that comes first. So a spare junction stays if taking it out would strand a plant, give a span a fault that it didn't have, add a crossing, or bring the cost to even a cent over what it was before Tighten. The next straightest is then tried, and the one that stayed is tried again after each that goes. Any other goes, even if that puts dollars back on the price that the sliding reached.
- That last condition is a limit on the clearing. Each span's length is rounded down to a centimeter, so one straight span often costs ten cents more than the two that it replaces. If the sliding saved nothing, such a junction stays, though the run is straight. Remove still takes it out.
- The sliding and the clearing are one step to undo. If the selected junction goes, the nearest one that's left on its way to the shed is selected, or else the shed.
- Tighten's message gives the fall in the price that's shown, and how many junctions went. It takes the hint's place for five seconds, or until you go on. If the price didn't fall and none went, it points to Advise.
- For advice, the foreman tries cutting at each junction, removing each junction, and *rejoining* each span. A rejoined span keeps its upper post and all that's beyond it, and leads instead to the shed, another junction, or a new junction on another span, never on its own branch. New junctions are tried at most 2 m apart. Each rejoin is tried alone, and with removing the junction that it left.
- A change qualifies if the price that's shown falls by $1 or more, every plant in reach stays in reach, no open span closes, and every span that it lays or alters is open. He offers the one that saves most, in whole dollars. A tie goes to a cut, then a removal, then a rejoin. Past that it goes by cents and by places on the map, and not by the order in which the cable was laid.
- An offer takes the hint's place, which is scrolled into view if need be. On the map, cable that would go is crossed out, and new cable is a hollow blue line. A junction that would go has a cross, and a new one has a plus. The bill and the plants stay as they are.
- "Do it", or the key D, makes just that change, as one step to undo. The selected junction stays selected if it's still there, or else the shed is.
- An offer, the search for one, or "No single change saves money" ends with "Leave it", Escape, any edit, a click that finds no room, Undo, Redo, Tighten, Harvest, a change of farm, or another tab's edit to this farm. Zooming, panning, aiming, Peek, selecting a junction and a drag that comes to nothing leave it standing. Asking stops a tightening, as Stop does, and calls off a harvest.
- A full harvest earns one star, or two within 10% of the foreman's price, or three within 2%. His plans are good, but can be beaten. A harvest counts only once its last bunch is in, so one that's called off earns nothing.
- The browser keeps each farm's cableway and its cheapest full harvest. Two tabs on one farm show the same cableway, and an edit in one calls off whatever the other is doing. Undo starts afresh after that, and doesn't outlast a reload or a change of farm.
- The plain address opens the farm that was last chosen, in the list or by "Next farm", or that last had its cableway changed, in any tab. Just looking at a link doesn't count.
- A saved cableway opens as it was laid, and is judged by these rules. A best keeps its price and its cableway, even if that would now cost more. Its stars go by the foreman's price as it was when that farm was last open.
- Two tabs that save at almost the same moment can lose one save, even on different farms.
- A second Tighten may save more.
- While a tooltip shows, the first Escape only closes that.
- A logbook that's been edited by hand isn't checked. Its prices are believed, and one entry that can't be read sets the whole logbook aside.

## What's proved

These rules hold for every farm and cableway, within three limits.

- The proofs are about the rules, and not the page. It's only tested that the page gives them the right farm and cableway, and shows and saves their answers.
- The searches behind Tighten, Advise, the foreman's plan and a click on a span aren't proved. A proved check judges each thing that they propose, as the page runs, and drops what fails. So they can miss a saving, or a place for a junction.
- Only finding where the bunches are hung is proved never to crash or get stuck.

The rules are these.

- **There's one way home.** No edit, no rejoin by hand or by advice, and no saved cableway can make a loop or a loose piece, and no edit moves the shed. Laying a span, splitting one, moving or removing a junction, and merging one with the next one out change just the spans that they should (cableway.stet).
- **Branches merge gently.** A turn counts as gentle exactly when it's 60° or less, and from an open span there's no fault and no sharp turn all the way to the shed. A turn into or out of a span of no length is never called too sharp (geometry.stet, track.stet).
- **No span passes over a ditch without paying.** It has at least one crossing exactly when some place on it is within 1.05 m of a ditch's middle line, with nothing rounded, and it costs the same in both directions. How many crossings it then has is only tested (geometry.stet, stretches.stet, farm.stet, cost.stet).
- **No bunch is hung above a ditch or carried over one.** A carry is allowed exactly when it's 10 m at most and no place on it, its stop included, is within 1.05 m of a ditch's middle line (farm.stet).
- **The bill adds up** the length and the crossings of every span, at the prices above. A length is rounded down to a centimeter, and a price to the nearest dollar (cost.stet).
- **No open span has its post in a ditch.** A post within 1.05 m of a ditch's middle is always a fault, and one over 1.12 m from them all is never in a ditch (farm.stet).
- **Each bunch goes to its nearest reachable cable.** It's hung at the nearest stop of an open span that it can be carried to, and is stranded exactly when there's none. The stops run from end to end of a span, half a meter apart at most, and are on it to within a centimeter each way (pickups.stet, track.stet, geometry.stet).
- **It arrives exactly once.** Its ride starts at that stop and follows the spans to the shed. The shed's record has each bunch once from its time of arrival, and never has a stranded one. A harvest is over exactly when all the rest are in (harvest.stet, trip.stet).
- **A click on a span does no harm.** It closes no open cable, strands no plant and adds no crossing, and one that's refused changes nothing. Its junction goes at its usual place if that's harmless, and never over 1 m from it. Finding that usual place from the click is only tested (room.stet, draft.stet).
- **Tightening does no harm.** From its start to its end, the cost doesn't rise by a cent and no plant is stranded. That holds for each round of the sliding too. The sliding keeps every junction, within the farm's edges, and never changes which branches join. Nor does it give a span a fault that it didn't have, or shrink one that's too short (tightening.stet).
- **Only spare junctions are cleared away.** Each step of the clearing takes out one junction that's spare at that moment, as Remove does, or changes nothing. No step strands a plant, gives a fault to a span that had none, makes a turn too sharp, adds a crossing or goes over the cost before Tighten. Any spare junction that's left at the end would have done one of those. It's only tested that Tighten ends with just what these steps made, and that Stop leaves every junction (geometry.stet, spares.stet, clearing.stet).
- **Tighten's figures are true.** Its saving is the fall in the price that's shown, and its count is how many fewer junctions there are (tightening.stet).
- **Advice saves what it says.** Taking it lowers the price that's shown by exactly the dollars named, which are at least one. It strands no plant, and puts no junction past the farm's edge. Any span that's closed afterward lies exactly where a closed one lay before. An offer can be taken only on the farm and cableway that it was worked out for. It's only tested that it makes just the change that's named and marked on the map (offer.stet, adviser.stet).
- **A best price is earned.** The logbook changes one only for a harvest in which every plant's bunch has been packed, and then to the cost of that harvest's cableway. It never raises one, and work on one farm changes no other's entry. Its stars follow from that price and the foreman's, as above. A price that's been edited by hand in the browser's storage is believed (harvest.stet, logbook.stet, stars.stet).
- **The farm that you worked on is remembered.** Saving a change to a farm's cableway makes it the logbook's last farm, as choosing it does, and saving a harvest or the foreman's price doesn't. It's only tested that the plain address opens that farm (logbook.stet).
- **The foreman doesn't cheat.** If he has a plan, it starts at the farm's shed, stays within the farm's edges, has no closed span and strands no plant. His price sets the stars, and it's only tested that it's the cost of that plan (foreman.stet).

The compiler also checks that the page saves only by the four functions in saves.stet (app.stet).

## What's only tested

- That the page gives those rules the right things: that a harvest, a tightening or an offer is of the farm and cable that are shown, and that a price is kept under that farm's number. game.stet has four `tested claim`s for this, which are tried after each event in the page's tests.
- That a span has one crossing for each separate stretch, against a plain walk along lines round the bends and ends of generated ditches. Also where its trestles go, and that a span that leads straight away from a post on the bank pays nothing.
- That cutting a branch, rejoining a span, and dropping a junction on another or on a span change the spans that they should, against a plain list of spans, and that a drop leaves one post in that place or changes nothing. Also what a click, a drag or a key means, and that a post that's aimed at a ditch finds dry ground.
- That a click on a span is seldom refused. On eight tightened farms, none is that's over 5 m from the span's ends and 3 m from a ditch. By hand, a click on 1,000 spans was judged in about 3 ms. Also where a drop on a span joins.
- That a pickup is within half a meter of the shortest carry to anywhere on the cable, against a plain model that has no stops, on a farm with one straight ditch.
- That the straightest spare junction goes first, and which junction is selected afterward, against a plain model on cableways of up to 14 spans. That the sliding and the clearing are one step to undo is tested by examples. By hand, on 1,000 spans in straight rows, the sliding was about 4 seconds of work and the clearing about 1 more, a little in each frame.
- That tightening saves anything, and that it pulls in a sound branch beside one that's too sharp.
- That the foreman finds a plan, which is tried on 40 farms.
- That the advice is the qualifying change that saves most, and that there's none only when no change qualifies, against a plain model that tries every change on cableways of up to seven spans. That model also tells apart two spans that lie in the same place, which the proof doesn't. How ties go, which junction is selected afterward, that asking changes nothing, and what ends an offer are tested by examples.
- That advice on a hard cableway of 30 spans comes in time, and that the page answers while he thinks about 300. The tests count his turns, on a simulated clock. By hand, the hardest 30 spans that a search found took under a second, and a turn on 1,000 spans about 10 ms.
- That a farm can be harvested in full, and that its number gives the farm that it always has. All 9,999 are tried.
- That Remove, Cut and Shift with an arrow act only on the yellow junction, and do nothing during a drag.
- How bunches move during the harvest, undo, saving in the browser, and that two tabs keep in step.
- All that the page draws, what its controls do, and that Tighten's message and the foreman's offer cover nothing. The green ground round the cable is an approximation, and the color of a plant is what says whether it's in reach.

## The code

It's all in site/src, with tests and styles beside each file. The algebra behind geometry's claims is in site/src/proofs, and the top folder's proofs/ has the searches that `stet prove` has saved.

| | Files |
|-|-|
| Rules | geometry, stretches, farm, cableway, track, pickups, cost, tightening, spares, clearing, change, offer, trip, harvest, room, draft, stars, logbook |
| Searches and shapes | generator, slider, sketch, foreman, adviser, estimate, trial, reach, paths |
| State and input | game, saves, lens, pointer, keys |
| The map | board, scenery, cables, marks, aiming, bunches |
| The rest of the page | app, ledger, controls, hint, outcome, rival, picker, help |

The page uses Stet's look, icons, dialog, tooltips, shortcuts, undo and gestures. From extra/zoomable it takes the zoom rules and the buttons, but not the `Zoomable` frame, whose drags, double clicks and arrow keys are all needed here for laying cable. The bill is three fixed lines, so it isn't an extra/data_table. Tighten's message and the foreman's offer aren't toasts or dialogs, since those cover the page.
