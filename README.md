# Cableway to the Packing Shed

A puzzle in a web page. Lay the cheapest branching cableway that passes close to every plant on a banana farm, tighten it, and watch the harvest ride in. There are 9,999 generated farms, of which the first eight get harder one by one. A foreman plans each farm too, and you earn stars for coming near his price.

    stet run --watch    # serves it at http://127.0.0.1:8080
    stet test           # needs Node 22.15 or later, and Chromium
    stet prove

It's written in Stet, whose pages are experimental. It has been tried only in Chromium.

## Open questions for the owner

1. **May cable hang over the water for free?** Only a ditch's middle line counts. A span can shave a bend or an end and pay nothing, and a bunch can be hung above the water. The foreman does each on over a third of farms. Within a centimeter of the middle, rounding decides: a span may serve plants on both banks without paying, and one that exactly grazes a bend pays for none or two crossings, by its direction. Counting the whole width would settle all of this, but would change prices, stars and saved cableways.
2. **May two cables cross, or pass through the shed?** Today they may, at no cost, and they don't join there.
3. **Should Undo outlast a reload or a change of farm?** It doesn't, so after one of those, what Clear or "Lay it again" replaced is gone, unless it was the best harvest. A reload in the middle of tightening also drops that tightening.
4. **Should the keyboard be able to join two junctions?** Only a drag does. By keys, you cut the branch and lay it again.
5. **Should a logbook that's been edited by hand be checked?** Its prices are believed, and one entry that can't be read sets the whole logbook aside, without a word.

## How to play

- Click the ground to lay a span from the yellow junction. Click a junction or a span to branch from there.
- Drag a junction to move it, or drop it on another to join them.
- **Tighten** slides the junctions to save cable, and often eases a sharp turn as it does. **Harvest** sends the bunches in.
- Fingers and the keyboard work too, and "How to play" lists the keys. `?farm=12` in the address opens that farm.

## The rules

The brief is SPEC.md. Where it's silent, these were chosen.

- Cable is $10 a meter, and each crossing of a ditch is $150. Junctions are free.
- A bunch is carried 10 m at most, in a straight line, and never over the middle of a ditch. It can be hung at any of a span's *stops*, which are about half a meter apart at most.
- A span has a *fault* if a bunch would turn by over 60° on leaving it, if it's under 4 m long, or if its post is in a ditch. Spans may enter the shed from any side.
- A post has to be over 1.1 m from the middle of a ditch, which is drawn 2.1 m wide. That's measured to points half a meter apart at most, so between them it may be up to 5 cm nearer. A post that's aimed at a ditch goes on the bank.
- You may lay a span that has a fault. It's paid for, but it and all that's beyond it are *closed*: they're drawn in red, and no bunch can reach them.
- Tighten keeps each plant that it brings into reach, even where letting go would be cheaper.
- A full harvest earns one star, or two within 10% of the foreman's price, or three within 2%. His plans are good, but can be beaten. A harvest counts only once its last bunch is in, so one that's called off earns nothing.
- The browser keeps each farm's cableway and its cheapest full harvest. Two tabs on one farm show the same cableway, and an edit in one calls off whatever the other is doing. Undo starts afresh after that, on another farm, and after a reload.

## What's proved

These hold for every farm and cableway, for calls that return. Finding the pickups is proved to end and never to panic, but the rest isn't.

- **There's one way home.** No edit, and no saved cableway, can make a loop or a loose piece, and no edit moves the shed. Laying a span, splitting one, and moving or removing a junction change just the spans that they should (cableway.stet).
- **Branches merge gently.** A turn counts as gentle exactly when it's 60° or less, and from an open span there's no fault all the way to the shed (geometry.stet, track.stet).
- **Ditches are paid for.** A span pays for each straight part of a ditch that it cuts through, and for none that it doesn't touch. One that goes through a bend, from one side to the other, crosses just one of its two parts. No bunch is carried through a straight part on its way to its stop. All this is about a ditch's middle line, and leaves open a span or a carry that only grazes it, ends on it or runs along it: see the first question above (geometry.stet, farm.stet).
- **The bill adds up** the length and the crossings of every span, at the prices above. A length is rounded down to a centimeter, and a price to the nearest dollar (cost.stet).
- **No open span has its post in a ditch.** A post within 1.05 m of a ditch's middle is always a fault, and one over 1.12 m from them all is never in a ditch (farm.stet).
- **Each bunch goes to its nearest reachable cable.** It's hung at the nearest stop of an open span that it can be carried to, and is stranded exactly when there's none. The stops run from end to end of a span, half a meter apart at most, and are on it to within a centimeter each way (pickups.stet, track.stet, geometry.stet).
- **It arrives exactly once.** Its ride starts at that stop and follows the spans to the shed. The shed's record has each bunch once from its time of arrival, and never has a stranded one. A harvest is over exactly when all the rest are in (harvest.stet, trip.stet).
- **Tightening does no harm.** No step of it raises the cost, strands a plant, gives a span a fault that it didn't have, shrinks one that's too short, takes a junction off the farm or changes which branches join. The search that slides the junctions isn't proved. Each of its proposals is checked as the page runs, by a proved check, and dropped if it fails (tightening.stet).
- **A best price is earned.** The logbook changes one only for a harvest in which every plant's bunch has been packed, and then to the cost of that harvest's cableway. It never raises one, and work on one farm changes no other's entry. Its stars follow from that price and the foreman's, as above. A price that's been edited by hand in the browser's storage is believed (harvest.stet, logbook.stet, stars.stet).
- **The foreman doesn't cheat.** If he has a plan, it starts at the farm's shed, stays on the farm, has no closed span and strands no plant. That too is by a check on each of his attempts, as the page runs (foreman.stet).

The compiler also checks that the page saves only by the four functions in saves.stet (app.stet).

## What's only tested

- That the page gives those rules the right things: that a harvest or a tightening is of the farm and cable that are shown, and that a price is kept under that farm's number. game.stet has three `tested claim`s for this, which are tried after each event in the page's tests.
- That cutting a branch and joining two change the spans that they should, against a plain list of spans. Also what a click, a drag or a key means, and that a post that's aimed at a ditch finds dry ground.
- That a pickup is within half a meter of the shortest carry to anywhere on the cable, against a plain model that has no stops, on a farm with one straight ditch.
- That tightening saves anything, and that the foreman finds a plan, which is tried on 40 farms.
- That a farm can be harvested in full, and that its number gives the farm that it always has. All 9,999 are tried.
- How bunches move during the harvest, undo, saving in the browser, and that two tabs keep in step.
- All that the page draws, and what its controls do. The green ground round the cable is an approximation, and the color of a plant is what says whether it's in reach.

## The code

It's all in site/src, with tests and styles beside each file. The algebra behind geometry's claims is in site/src/proofs, and the top folder's proofs/ has the searches that `stet prove` has saved.

| | Files |
|-|-|
| Rules | geometry, farm, cableway, track, pickups, cost, tightening, trip, harvest, draft, stars, logbook |
| Searches and shapes | generator, slider, sketch, foreman, reach, paths |
| State and input | game, saves, lens, pointer, keys |
| The map | board, scenery, cables, aiming, bunches |
| The rest of the page | app, ledger, controls, hint, outcome, rival, picker, help |

The page uses Stet's look, icons, dialog, toasts, tooltips, shortcuts, undo and gestures. From extra/zoomable it takes the zoom rules and the buttons, but not the `Zoomable` frame, whose drags, double clicks and arrow keys are all needed here for laying cable. The bill is three fixed lines, so it isn't an extra/data_table.
