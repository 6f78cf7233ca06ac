# Cableway to the Packing Shed

This is a puzzle in a web page. Bananas are too heavy to carry far, so they ride to the packing shed on an overhead cable. Your job is to lay the cheapest branching cableway that passes close to every plant. A foreman plans each farm too, and you earn stars for coming near his price. There are 9,999 generated farms, of which the first eight get harder one by one.

## Starting it

You need Stet, and Node 22.15 or later. Run this in the project's folder, and open http://127.0.0.1:8080.

    stet run --watch

Stet's pages are experimental, and this one has been tried only in Chromium.

## Your first farm

The game first opens on farm 1, La Semilla. The shed is the red roof on the left, and there are five groves: two at the top, one in the middle and two at the bottom. A *span* is a straight piece of cable between two posts, which are called *junctions*. A click on the ground lays a span from the *selected* junction, which is yellow.

1. Click the middle of the bottom left grove, and then the lower of the two rightmost plants in the bottom right grove. Plants turn dark green once they're in reach.
2. Click the shed, to start a new branch. Then click the rightmost plant of the middle grove.
3. Click the shed. Click the center of the lower half of the top left grove, and then do the same in the top right grove.
4. Repeat step 3 with the upper halves of those groves. The panel now shows "70 of 70" plants in reach, for about $3,750. If a click went astray, drag its junction, or press **Undo**.
5. Press **Advise**. The foreman marks one change on the map, and says what it saves. Press **Do it**.
6. Press **Tighten**, and watch for two seconds as the junctions slide and the price falls.
7. Press **Harvest**. The bunches ride in, and the panel says "All 70 bunches packed" and gives you a star.

The foreman's price here is $1,729, so there's plenty left to save. Take more advice, drag junctions about, or press **Peek** to see his plan. Fingers and the keyboard work too, and "How to play" lists the keys. `?farm=12` in the address opens that farm.

## The rules

SPEC.md is the owner's brief. These rules fill it out.

### Prices and ditches

- Cable is $10 a meter, and junctions are free.
- A ditch counts as it's drawn: all the ground within 1.05 m of its middle line, round its bends and ends too. Its edge is judged to within a centimeter, against the middle of the cable.
- Each separate stretch of a span that's over a ditch is a *crossing*, whether or not it reaches the far bank. It costs $150, and has a trestle at its middle.
- A post has to be over 1.1 m from the middle of a ditch, and one that's aimed at a ditch goes on the bank. That's measured to points half a meter apart at most, so between them a post may be up to 5 cm nearer.

### Where bunches can ride

- A span has a *fault* if a bunch would turn by over 60° on leaving it, if it's under 4 m long, or if its post is in a ditch. Spans may enter the shed from any side. A span of no length is under 4 m, and there's no turn into it.
- You may lay a span that has a fault, by a drag or a click on the ground. It's paid for, but it and all that's beyond it are *closed*, and are drawn in red. The other spans are *open*.
- A bunch is carried 10 m at most, in a straight line, and never over any part of a ditch. It's hung at the nearest *stop* of an open span that it can be carried to, so never above a ditch. Stops are about half a meter apart at most. A plant with no such stop is *stranded*.
- Cables may cross each other or pass through the shed, and don't join there.

### Clicking and removing

- Click a junction or a span to branch from there.
- A click on a span, by mouse, finger or key, never closes open cable, strands a plant or adds a crossing. The junction goes at the stop beside the click, or on the bank if that's in a ditch. If it would do harm there, it goes at a harmless place within 1 m, as near the span's line as is found.
- If no such place is found, the page says "There's no room for a junction just there", and the cableway, the selection and Undo don't change. That's rare, except near a span's end or a ditch.
- **Remove** takes out the selected junction, **Cut** takes all that's beyond it too, and Shift with an arrow moves it. They never act on another junction.

### Dragging

- Drag a junction to move it, or a span to bend it at a new junction, which can be dropped like any other. A drag from the shed or the ground lays a span, unless it ends on a junction.
- Drop a junction on another to join them. Only a drag or the foreman's advice joins two branches, so by keys alone you otherwise cut the branch and lay it again.
- A junction that's dropped on the next one out on its own branch merges with it, at that one's place, and its other branches then lead there too. Dropped on one that's farther out, it goes back.
- A junction that's dropped on a span joins it: the spans that led to it lead to a new junction there, and its own span goes. It only moves if nothing lies beyond it, or if that span is its own or farther out on its branch. A nearby junction comes before a span, and of several spans the nearest counts.
- That new junction goes where a click would have put it before the drag. If the click would be refused, it goes at the stop or the bank beside the drop.
- Escape calls off a drag. Remove, Cut and Shift with an arrow do nothing during one, and the drag goes on. A press that hasn't yet moved isn't a drag, and nor is panning.

### Tightening

- Tighten first slides the junctions to save cable, which often eases a sharp turn. It keeps each plant that it brings into reach, even where letting go would be cheaper. A second Tighten may save more.
- A fault on one branch doesn't keep Tighten from pulling in a sound branch that meets it only at the shed. That may wait for the second half of the sliding, since until then the saving may be spent on easing a sharp turn. A red span, and the rest of its branch, may be left longer than they need be.
- If it runs to its end, Tighten then clears away *spare* junctions, and nothing slides afterward. A junction is spare if just one span leads to it, that span is open, and bunches turn there by less than 3°. The shed is never spare. They go as with Remove, one at a time and the straightest first, and the turns are measured afresh after each. A tightening that's stopped or cut short takes none out.
- A spare junction stays if taking it out would strand a plant, give a span a fault that it didn't have, add a crossing, or bring the cost to even a cent over what it was before Tighten. The next straightest is then tried, and the one that stayed is tried again after each that goes. Any other goes.
- Lengths are rounded down to a centimeter, so one straight span often costs ten cents more than the two that it replaces. Clearing may therefore put dollars back on the price that the sliding reached. If the sliding saved nothing, such a junction stays, though Remove still takes it out.
- The sliding and the clearing are one step to undo. If the selected junction goes, the nearest one that's left on its way to the shed is selected, or else the shed.
- Tighten's message gives the fall in the price that's shown, and how many junctions went. If the price didn't fall and none went, it points to Advise.

### Advice

- The foreman tries cutting at each junction, removing each junction, and *rejoining* each span. A rejoined span keeps its upper post and all that's beyond it, and leads instead to the shed, another junction, or a new junction on another span, never on its own branch. New junctions are tried at most 2 m apart. Each rejoin is tried alone, and with removing the junction that it left.
- A change qualifies if the price that's shown falls by $1 or more, every plant in reach stays in reach, no open span closes, and every span that it lays or alters is open.
- He offers the one that saves most, in whole dollars. A tie goes to a cut, then a removal, then a rejoin. Past that it goes by cents and by places on the map, and not by the order in which the cable was laid.
- On the map, cable that would go is crossed out, and new cable is a hollow blue line. A junction that would go has a cross, and a new one has a plus. The bill and the plants don't change until you take the offer.
- "Do it", or the key D, makes just that change, as one step to undo. The selected junction stays selected if it's still there, or else the shed is.
- Asking, by the button or the key A, stops a tightening as Stop does, and calls off a harvest.
- An offer, the search for one, or "No single change saves money" ends with "Leave it", Escape, any edit, a click that finds no room, Undo, Redo, Tighten, Harvest, a change of farm, or another tab's edit to this farm. Zooming, panning, aiming, Peek, selecting a junction and a drag that comes to nothing leave it standing.

### Messages

- A message takes the hint's place in the panel. Tighten's and "There's no room" show for five seconds, or until you go on. An offer is scrolled into view if need be.
- While a tooltip shows, the first Escape only closes that.

### Stars

- A full harvest earns one star, or two within 10% of the foreman's price, or three within 2%. His plans are good, but can be beaten.
- A harvest counts only once its last bunch is in, so one that's called off earns nothing.

### Saving

- The browser keeps a *logbook* of each farm's cableway and its cheapest full harvest, which is its *best*. Undo doesn't outlast a reload or a change of farm.
- The plain address opens the farm that was last chosen, in the list or by "Next farm", or that last had its cableway changed, in any tab. Just looking at a link doesn't count.
- A saved cableway opens as it was laid, and is judged by these rules. A best keeps its price and its cableway, even if that would now cost more. Its stars go by the foreman's price as it was when that farm was last open.
- Two tabs on one farm show the same cableway. An edit in one calls off whatever the other is doing, and Undo starts afresh there.
- Two tabs that save at almost the same moment can lose one save, even on different farms.
- A logbook that's been edited by hand isn't checked. Its prices are believed, and one entry that can't be read sets the whole logbook aside.

## What's proved

`stet prove` shows that the rules below hold for every farm and cableway. The proofs have three limits.

- They're about the rules, and not the page that uses them.
- The searches behind Tighten, Advise, the foreman's plan and a click on a span aren't proved. A proved check judges each thing that they propose, as the page runs, and drops what fails. So they can miss a saving, or a place for a junction.
- Only finding where the bunches are hung is proved never to crash or get stuck.

### The cable and its price

- **There's one way home.** No edit and no saved cableway can make a loop or a loose piece, and no edit moves the shed. Laying, splitting, moving, removing, and merging with the next junction out change just the spans that they should (cableway.stet).
- **Branches merge gently.** A turn is gentle exactly when it's 60° or less, and from an open span there's no fault all the way to the shed. No turn at a span of no length is called too sharp (geometry.stet, track.stet).
- **No open span has its post in a ditch.** A post within 1.05 m of a ditch's middle is always a fault, and one over 1.12 m from them all is dry (farm.stet).
- **No span passes over a ditch without paying.** It has at least one crossing exactly when some place on it is over a ditch, with nothing rounded, and it costs the same in both directions (farm.stet, cost.stet).
- **The bill adds up** the length and the crossings of every span, and is shown to the nearest dollar (cost.stet).

### The harvest

- **Each bunch goes to its nearest reachable cable.** A carry is allowed exactly when it's 10 m at most and no part of it is over a ditch. A bunch is hung at the nearest such stop of an open span, and is stranded exactly when there's none. Stops run from end to end, half a meter apart at most, and are on their span to within a centimeter each way (farm.stet, pickups.stet, geometry.stet).
- **It arrives exactly once.** It rides from that stop along the spans to the shed, whose record has it once from its time of arrival, and never has a stranded one. A harvest is over exactly when all the rest are in (harvest.stet, trip.stet).

### Clicks, tightening and advice

- **A click on a span does no harm.** It closes no open cable, strands no plant and adds no crossing, and one that's refused changes nothing. Its junction goes at its usual place if that's harmless, and never over 1 m from it (room.stet, draft.stet).
- **Tightening does no harm.** From start to end, and in each round of the sliding, the cost doesn't rise and no plant is stranded. The sliding keeps every junction, within the farm's edges, and never changes which branches join, gives a span a new fault or shrinks one that's too short (tightening.stet).
- **Only spare junctions are cleared away.** Each step takes out one that's spare at that moment, as Remove does, or changes nothing. No step strands a plant, gives a fault to a span that had none, makes a turn too sharp, adds a crossing or goes over the cost before Tighten. Any spare junction that's left would have done one of those (spares.stet, clearing.stet).
- **Tighten's figures are true,** both its saving and its count of junctions (tightening.stet).
- **Advice saves what it says,** which is at least a dollar. It strands no plant, and puts no junction past the farm's edge. Any span that's closed afterward lies exactly where a closed one lay. An offer can be taken only on the farm and cableway that it's for (offer.stet, adviser.stet).

### Stars and saving

- **The foreman doesn't cheat.** If he has a plan, it starts at the shed, stays on the farm, has no closed span and strands no plant (foreman.stet).
- **A best price is earned.** The logbook changes one only for a full harvest, and then to the cost of that harvest's cableway. It never raises one, and a change for one farm touches no other's entry. The stars follow from that price and the foreman's. This doesn't cover edits by hand, or two tabs that save at once (harvest.stet, logbook.stet, stars.stet).
- **The farm that you worked on is remembered.** Choosing a farm or saving a change to its cableway makes it the logbook's last farm, and saving a harvest or the foreman's price doesn't (logbook.stet).

The compiler also checks that the page saves only by the four functions in saves.stet.

## What's only tested

`stet test` runs the tests, which need Chromium. A *plain model* is a slow, simple version of a rule.

- **The page.** Tests read back what it draws and what its controls do, see that no message covers anything, and play the example above. Four `tested claim`s check after each event that the rules are given the player's own farm and cableway. The green ground round the cable is approximate, so go by a plant's color.
- **Farms.** Each of the 9,999 can be harvested in full, and its number always gives the same farm.
- **Ditches.** A span's count of crossings is compared with a plain walk along it. Tests also cover where trestles go, that a post aimed at a ditch finds dry ground, and that a span leading straight away from the bank pays nothing.
- **Edits.** Cutting, rejoining and dropping are compared with a plain list of spans. Tests also cover undo, and what each click, drag and key means, down to a junction's usual place on a span. On eight tightened farms, no click on a span is refused that's over 5 m from its ends and 3 m from a ditch.
- **Tightening.** Examples show that it saves anything at all, even beside a sharp branch, that it ends with just what the clearing made, and that Stop leaves every junction. The clearing's order, and the selection afterward, are compared with a plain model on up to 14 spans.
- **Advice.** A plain model tries every change on up to seven spans, to see that the offer saves most, and that there's none only when no change qualifies. Unlike the proof, it tells apart two spans in the same place. Examples cover ties, the selection, what ends an offer, and that only taking it changes anything, and then just what's marked. On a simulated clock, advice on 30 spans comes in time, and the page answers while he thinks about 300.
- **The harvest.** A plain model with no stops finds each carry within half a meter of the shortest, on a farm with one straight ditch. Tests also follow the bunches as they move.
- **The foreman.** He finds a plan on each of 40 farms, and his price is the cost of his plan.
- **Saving.** Tests cover what the browser keeps for each farm, which farm the plain address opens, and that two tabs keep in step.

## The code

It's all in site/src. The rules are plain functions, with their claims. To follow the page, start at app.stet and game.stet, and see interruptions.stet for what stops what.

| | Files |
|-|-|
| The rules of the ground and the cable | geometry, stretches, farm, cableway, renumbered, track, pickups, cost |
| The rules of editing | draft, target, drag, room |
| The rules of tightening and advice | tightening, spares, clearing, change, offer |
| The rules of the harvest and the logbook | trip, harvest, stars, logbook |
| Searches and shapes | generator, slider, sketch, foreman, adviser, estimate, trial, reach, paths |
| The page's state | game, activity, shown, advice, news, interruptions, saves, lens |
| What the player does | pointer, keys, editing, tighten_button, harvest_button |
| The map | board, scenery, cables, marks, aiming, bunches |
| The rest of the page | app, ledger, controls, hint, outcome, rival, picker, help |

A file's tests and styles are beside it, under the same name. The tests share player.tests, which plays the page, samples.tests, which has small farms, and model.tests, which is a plain model. Spec functions and plain models repeat some of the code on purpose, so that one slip can't change both.

The algebra behind geometry's claims is in site/src/proofs. At the top of the project, proofs/ has the searches that `stet prove` has saved, and saved/ has the logbook's saved form, which `stet accept` records.

The page uses Stet's look, icons, dialog, tooltips, shortcuts, undo and gestures. From extra/zoomable it takes the zoom rules and the buttons, but not the `Zoomable` frame, whose drags, double clicks and arrow keys are all needed here for laying cable. The bill is three fixed lines, so it isn't an extra/data_table. Tighten's message and the foreman's offer aren't toasts or dialogs, since those cover the page.
