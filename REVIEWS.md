# Reviews

## 2027-01-08, of 9bbd1ad

Two bugs, and neither loses a painting or gives a wrong figure. A cell is given by its south-west corner. "Sealed" and "Theirs" are the tests' two paintings of the Vale of Merrow.

### What was tried

The released site was driven in Chromium with a mouse, keys and emulated touch, in windows from 360 × 640 to 1280 × 800 and two shorter ones.

- The treaty's cessions, tracts, enclaves, scraps, names and walk were compared with a separate model, on 90 paintings across the three sheets. They included noise, a chessboard, ten rings, 150 enclaves, one country everywhere and the two countries swapped. All agreed.
- Links that were damaged or opened in a second tab, Back and Forward, Undo behind dialogs, ranges of ticks, accepting 352 tracts, and a change of sheet during Walk it.
- Killing the browser and starting it again. The painting came back each time.
- The sealed treaty printed to a PDF, which is whole on its three pages.
- A stroke on the most crowded maps, with the Exchange, Enclaves, Walk or Offer tab open. It took about 0.15 s at worst.

### Bugs

**1. After a crash, a good link can be dropped without a word.**
- Input: in a new browser profile, paint 20 E, 20 N, then 22 E, 21 N and 25 E, 21 N for Aldory on Merrow. Two seconds later, kill all of the browser's processes with SIGKILL. Start it again, straight at a link to Theirs.
- Right answer: the page asks Open it, Compare or Keep mine, as it does after an ordinary quit. README.md says that a link asks if it would replace your work, and otherwise just opens.
- What it did: it showed my three cells, with no question, no message and no offer. Undo was disabled, and the link's proposal was gone from the address, so a reload didn't help. Someone who has just followed the other side's link is looking at their own map instead.
- It also happens if the painting was on Oxbow Meadows. Then the link should just open, but Merrow shows its old border, as if the other side proposed no change. That was seen even with 14 strokes over 20 seconds, and a kill 10 seconds after the last.
- It was seen in seven runs. It didn't happen when the link's sheet had work from an earlier session, or when the kill came 8 or 15 seconds after just three clicks.

**2. A zoomed map doesn't pan to an enclave or a scrap that's picked again.**
- Input: on Merrow's old border at 1280 × 800, open Enclaves and click Sorel. Press the map's + three times for a closer look, which leaves Sorel out of view. Click Sorel again, or press Enter on it.
- Right answer: the map pans to Sorel. The tab says "Pick one to find it on the map", and README.md says "A zoomed map pans to what you pick."
- What it did: nothing. Sorel's row stayed selected, and the map stayed on the land east of Vauclair. Picking Lunel and then Sorel does show it. A scrap does the same: paint 0 E, 0 N for Brevia, and pick Land south of Nook.

### For the owner to decide

Each of these was seen, and could hurt a user. README.md allows the first six.

1. **Should a draft give two lands one name?** On Merrow's old border, paint 9 E, 4 N for Brevia. Article 1 says "Land south of Lunel passes to Brevia: 1 km²…", and Article 2 says "Land south of Lunel belongs to Brevia, and is surrounded by Mainland Aldory." They read as one place, but the second is the cell 12 E, 2 N.
2. **Should a double tap count once if the finger slips?** At 360 × 640, a cell is about 11 px wide. With Hand over, two quick taps on Sorel that were 3 px apart, on either side of a grid line, gave all 284 km² of Mainland Aldory to Brevia. Undo takes it back.
3. **Should Open it keep a copy of the proposal that it replaces?** Links often open in a new tab. With Sealed in one tab, open Theirs in a second, press Open it and close that tab. The first now shows Theirs with Undo disabled, and Sealed is gone for good.
4. **Should a link have a check digit?** Sealed's link with one digit changed opened, with no warning, as a proposal that differs by four cells.
5. **Should Put it away ask first, or be undone?** One click removes the offer. Neither Undo nor Back brings it back, so the link has to be found again.
6. **Should the map stay in view in a window under 640 px tall?** A phone's browser bars can leave less than that. At 390 × 620, and on its side at 844 × 390, the map is wholly off the screen during Walk it.
7. **Should the tools' keys work in the list of enclaves?** Pick Sorel there, press H for Hand over, and click Sorel on the map. The key is ignored, so the click paints one cell for Aldory.
