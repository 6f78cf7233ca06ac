# Reviews

## 2027-01-09, at 01196d2

Positions are in meters, and each case starts from a bare farm. Each was seen in the built page, in Chromium.

### One bug, which is minor

**A sharp turn on one branch can stop Tighten from shortening another, sound one.**

- Input: on farm 2, click (59, 20) and (27, 17), and press Tighten. That branch is still too sharp. Click the shed and then (20, 22), for $754 and 5 plants in reach. Press Tighten.
- Right answer: the new span is pulled in, since SPEC.md says that the button slides the junctions to save cable. The span is open, meets the other branch only at the shed, and no plant needs it. Dragging its tip to (17, 25) gives $711 and still 5 plants. If the red span is cut first, Tighten pulls it in and saves $60.
- What it did: "Tightening found nothing to save. Try Advise, which can join the branches another way.", and $754, on each of three presses.
- It's rare. A span from the shed was left with $20 or more of such slack in 4 of about 7,800 random cableways that still had a fault, and in none of about 3,900 that had none.

### For the owner to decide

1. **Spare junctions often stay because of rounding.** This is README.md's open question, and it happens on short runs too, where the price that's shown wouldn't change. On farm 1, click (90, 27), Tighten, and click the span at (38, 39). That's the ticket's case 5 on another line, but Tighten "found nothing to save" and leaves the junction. Remove takes it out, and the price is $565 either way. The junction stayed in 89 of 266 such tries. On a straight run, click (19, 50), (25, 47) and so on to (97, 11): Tighten takes out 3 of the 13 junctions along it. Should the ten cents be let pass?
2. **Tighten leaves a red span long, even where it serves no plant.** On farm 1, click (110, 76) and (28, 37), and press Tighten twice. It "found nothing to save" at $1,561, yet dragging the tip to (80, 52) gives $1,266 and still 20 plants. That looks deliberate, so that the span can still be mended, but neither README.md nor the help says so.
3. **Clear can become final without a warning.** Lay a cableway, press Clear and reload. Undo is then disabled, and the cableway is gone unless it was the farm's best. README.md says that Undo doesn't outlast a reload or a change of farm, but the page doesn't.
4. **One unreadable entry hides all the saved work, and the page says nothing.** After `{"number":10000}` was added to the stored entries, farm 1 opened bare and with no best. The old text is kept under `cableway.unread`. I found no way to get there by playing.
5. **The help can be misread about a drop on a span.** It says that a junction only moves "if that span is on its own branch". On farm 1, click (40, 53), (55, 45), (70, 35) and (90, 25), and drag (70, 35) to (28, 53), which is on its own way to the shed. It joins there, as README.md's rule says, and leaves two spans as a dead end.

### Tried, with nothing found

- In the page: the ticket's cases 1 and 7, the mouse, keys and touch, a drag off the map, Undo in the middle of a drag, keys while a dialog is open, a pinch during an offer, a reload while tightening, and getting a best back after Clear.
- Saving: two tabs on one farm, including one that was frozen and one that came back by the Back button, full storage, odd `?farm=` addresses, and saved cableways with a loop, no junctions, a post off the farm or a span of no length.
- The rules, through a caller that isn't committed:
  - The foreman has a plan within five attempts on all 9,999 farms.
  - On 1,500 whole-farm cableways with random clicks, drags and removals, nothing panicked, Tighten never left more spans closed, and the advice saved as much as trying every one of the foreman's changes did.
  - On 20,000 lines between the bends of ditches, the count of crossings matched a walk in steps of half a centimeter.

## 2027-01-09, at 2c71653

This second review looked where the first didn't, above all at what comes after Tighten. Positions are in meters, and each case starts from a bare farm. Each was seen in the built page, in Chromium, in a window of 1800 by 932. The first review's findings weren't tried again, and the code hasn't changed since.

### Two bugs, worst first

**1. A click on a tightened span can close a branch, strand a plant or add $150.**

- Inputs, and what it did:
  - On farm 1, lay the ticket's case 7 and Tighten, for $1,980 and 70 plants. Click the span at (66, 36). The next span out turns red, with "Too sharp: 61°" at a junction 11 m from the click. A harvest gives "59 packed, 11 stranded", and Advise says "Cut this branch to save $310".
  - On farm 1, click (101, 63) and Tighten, for 11 plants. Click the span at (80, 62). Only 10 are then in reach.
  - On farm 8, click (50, 27), (72, 29) and (113, 77), and Tighten, for $1,229 and 1 crossing. Click the span at (89, 47). The bill is then $1,379, with 2 crossings.
- Right answer: the same open spans, plants and crossings as before the click. README.md and the help say to click a span to branch from there, and that junctions are free. The player has moved no cable and laid none. Each new junction is on dry ground, and over 4 m from both ends of its span.
- It's common. Of 400 tightened whole-farm cableways on farms 1 to 8, 168 had such a place. Of 13,893 clicks along them, 562 did harm: 328 closed a span, 195 more stranded a plant, and 40 added a crossing. None of 17,925 clicks did harm before they were tightened. Clicks within 5 m of a span's end or 3 m of a ditch were left out.
- Undo or Remove puts it right, if the player notices.

**2. Backspace during a drag removes a junction other than the yellow one.** This is minor.

- Input: on farm 1, click (40, 53), (70, 45) and (100, 50). Drag (40, 53) to (40, 60), and press Backspace before letting go.
- Right answer: the dragged junction goes, or nothing does. It's the one that's shown as selected, and Remove is said to "Take out the selected junction".
- What it did: it put the dragged junction back, and removed the one at (100, 50), 60 m away. The plants in reach fell to 4.

### For the owner to decide

1. **A tab on another farm can take back an edit and empty Undo.** Nudge a junction on farm 1 about 25 times a second, while a second tab opens `?farm=20`, `?farm=21` and so on, with no edits of its own. In 9 of 40 openings, the first tab lost a nudge and all its steps to undo, and said nothing. It takes two saves at almost the same moment, which `stet doc PAGES.Saving` gives as a limit of the storage, so it should be rare in play. But README.md says that work on one farm changes no other's entry.
2. **One Tighten can leave much to save, and nothing says to press it again.** On farm 4, click (28, 32), (84, 40) and (98, 68). The first press saves $172, and the second $224. A second press saved something on 225 of the 400 cableways above, and $50 or more on 5.
3. **Escape has to be pressed twice while a tooltip shows.** Press A, rest the mouse on Advise, and press Escape. The tooltip goes and the offer stays, though README.md says that Escape ends it. A tightening goes on in the same way.
4. **A farm that's opened by a link isn't remembered as the last one.** Open `?farm=12`, lay a span, and come back to the plain address. It opens farm 1.

### Tried, with nothing else found

- 6,700 random steps in the page at two window sizes, mixing clicks, drags, keys, buttons, zooming, changes of farm and reloads. Nothing panicked, and after each step the price and the plants in reach matched what was drawn.
- Ctrl+Z after the focused button is disabled or removed, a shortcut in capitals, odd numbers in the farm picker, and a phone in dark mode. With storage blocked, the game plays and warns that it can't save.
- 1,000 spans with 500 other farms saved. Loading, a click, Undo, Harvest, Skip and the picker each took under a second.
- Through a caller that isn't committed, all 60 of the foreman's attempts on 1,017 farms. Nothing panicked, and Tighten and one piece of advice never beat his plan by as much as 3%.
