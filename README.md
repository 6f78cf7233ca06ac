# Cableway to the Packing Shed

A puzzle in a web page. Lay the cheapest branching cableway that passes close to every plant on a banana farm, tighten it, and watch the harvest ride in. There are 9,999 generated farms, of which the first eight get harder one by one. A foreman plans each farm too, and you earn stars for coming near his price.

    stet run --watch    # serves it at http://127.0.0.1:8080
    stet test           # needs Node 22.15 or later, and Chromium
    stet prove

It's written in Stet, whose pages are experimental. It has been tried only in Chromium.

## How to play

- Click the ground to lay a span from the yellow junction. Click a junction or a span to branch from there.
- Drag a junction to move it, or drop it on another to join them.
- **Tighten** slides the junctions to save cable, and often eases a sharp turn as it does. **Harvest** sends the bunches in.
- Fingers and the keyboard work too, and "How to play" lists the keys. `?farm=12` in the address opens that farm.

## The rules

The brief is SPEC.md. Where it's silent, these were chosen.

- Cable is $10 a meter, and each crossing of a ditch is $150. Junctions are free.
- A bunch is carried 10 m at most, in a straight line, and never over a ditch. It can be hung at any of a span's *stops*, which are about half a meter apart at most.
- A span has a *fault* if a bunch would turn by over 60° on leaving it, if it's under 4 m long, or if its post is in a ditch. Spans may enter the shed from any side, and a post that's aimed at a ditch goes on the bank.
- You may lay a span that has a fault. It's paid for, but it and all that's beyond it are *closed*: they're drawn in red, and no bunch can reach them.
- A full harvest earns one star, or two within 10% of the foreman's price, or three within 2%. His plans are good, but can be beaten.
- The browser keeps each farm's cableway and its cheapest full harvest. If two tabs edit the same farm, the later edit is the one that's kept. Undo starts afresh on another farm, or after a reload.

## What's proved

These hold for every farm and cableway, for calls that return. It isn't proved that nothing panics.

- **There's one way home.** No edit, and no saved cableway, can make a loop or a loose piece, and no edit moves the shed (cableway.stet).
- **Each bunch goes to its nearest reachable cable.** It's hung at the nearest stop of an open span that it can be carried to, and is stranded exactly when there's none (pickups.stet, track.stet).
- **It arrives exactly once.** Its ride starts at that stop and follows the spans to the shed. The shed's record has each bunch once from its time of arrival, and never has a stranded one. A harvest is over exactly when all the rest are in (harvest.stet, trip.stet).
- **Tightening does no harm.** Wherever it's stopped, compared with when it began, the cost hasn't risen, no plant has become stranded, no sound span has got a fault, and the same branches join. The search that slides the junctions isn't proved. Each of its proposals is checked as the page runs, by a proved check, and dropped if it fails (tightening.stet).
- **The bill adds up** the length and the crossings of every span, at the prices above (cost.stet).
- **The foreman doesn't cheat.** If he has a plan, it strands no plant. That too is by a check on each of his attempts (foreman.stet).

## What's only tested

- The geometry that those rules rest on: whether a line crosses a ditch, whether a turn is within 60°, whether a post is on dry ground, and where the stops are. Pickups are also compared with a plain model that has no stops.
- That each edit changes the spans that it should, against a plain list of spans.
- That tightening saves anything, that the foreman finds a plan, and that a generated farm can be harvested in full.
- The harvest's timing and movement, the stars, and saving.
- All that the page draws, and what its controls do. The green ground round the cable is an approximation, and the color of a plant is what says whether it's in reach.

## The code

It's all in site/src, with tests and styles beside each file.

| | Files |
|-|-|
| Rules | geometry, farm, cableway, track, pickups, cost, tightening, trip, harvest, draft, stars, logbook |
| Searches and shapes | generator, slider, sketch, foreman, reach, paths |
| State and input | game, saves, lens, pointer, keys |
| The map | board, scenery, cables, aiming, bunches |
| The rest of the page | app, ledger, controls, hint, outcome, rival, picker, help |

The page uses Stet's look, icons, dialog, toasts, tooltips, shortcuts, undo and gestures. From extra/zoomable it takes the zoom rules and the buttons, but not the `Zoomable` frame, whose drags, double clicks and arrow keys are all needed here for laying cable. The bill is three fixed lines, so it isn't an extra/data_table.
