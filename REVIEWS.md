# Reviews

## 2027-01-09, at 01196d2

Positions are in meters, and each case starts from a bare farm. Each was seen in the built page, in Chromium.

### One bug, which is minor

**A sharp turn on one branch can stop Tighten from shortening another, sound one.**

- Input: on farm 2, click (59, 20) and (27, 17), and press Tighten. That branch is still too sharp. Click the shed and then (20, 22), for $754 and 5 plants in reach. Press Tighten.
- Right answer: the new span is pulled in, since SPEC.md says that the button slides the junctions to save cable. The span is open, meets the other branch only at the shed, and no plant needs it. Dragging its tip to (17, 25) gives $711 and still 5 plants. If the red span is cut first, Tighten pulls it in and saves $60.
- What it did: "Tightening found nothing to save. Try Advise, which can join the branches another way.", and $754, on each of three presses.
- It's rare. A span from the shed was left with $20 or more of such slack in 4 of about 7,800 random cableways that still had a fault, and in none of about 3,900 that had none.

### For the owner to decide

1. **Spare junctions often stay because of rounding.** This is README.md's open question, and it happens on short runs too, where the price that's shown wouldn't change. On farm 1, click (90, 27), Tighten, and click the span at (38, 39). That's the ticket's case 5 on another line, but Tighten "found nothing to save" and leaves the junction. Remove takes it out, and the price is $565 either way. The junction stayed in 89 of 266 such tries. On a straight run, click (19, 50), (25, 47) and so on to (97, 11): Tighten takes out 3 of the 13 junctions along it. Should the ten cents be let pass?
2. **Tighten leaves a red span long, even where it serves no plant.** On farm 1, click (110, 76) and (28, 37), and press Tighten twice. It "found nothing to save" at $1,561, yet dragging the tip to (80, 52) gives $1,266 and still 20 plants. That looks deliberate, so that the span can still be mended, but neither README.md nor the help says so.
3. **Clear can become final without a warning.** Lay a cableway, press Clear and reload. Undo is then disabled, and the cableway is gone unless it was the farm's best. README.md says that Undo doesn't outlast a reload or a change of farm, but the page doesn't.
4. **One unreadable entry hides all the saved work, and the page says nothing.** After `{"number":10000}` was added to the stored entries, farm 1 opened bare and with no best. The old text is kept under `cableway.unread`. I found no way to get there by playing.
5. **The help can be misread about a drop on a span.** It says that a junction only moves "if that span is on its own branch". On farm 1, click (40, 53), (55, 45), (70, 35) and (90, 25), and drag (70, 35) to (28, 53), which is on its own way to the shed. It joins there, as README.md's rule says, and leaves two spans as a dead end.

### Tried, with nothing found

- In the page: the ticket's cases 1 and 7, the mouse, keys and touch, a drag off the map, Undo in the middle of a drag, keys while a dialog is open, a pinch during an offer, a reload while tightening, and getting a best back after Clear.
- Saving: two tabs on one farm, including one that was frozen and one that came back by the Back button, full storage, odd `?farm=` addresses, and saved cableways with a loop, no junctions, a post off the farm or a span of no length.
- The rules, through a caller that isn't committed:
  - The foreman has a plan within five attempts on all 9,999 farms.
  - On 1,500 whole-farm cableways with random clicks, drags and removals, nothing panicked, Tighten never left more spans closed, and the advice saved as much as trying every one of the foreman's changes did.
  - On 20,000 lines between the bends of ditches, the count of crossings matched a walk in steps of half a centimeter.
