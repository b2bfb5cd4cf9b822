# Reviews

## 2027-01-08, of 9bbd1ad

Two bugs, and neither loses a painting or gives a wrong figure. A cell is given by its south-west corner. "Sealed" and "Theirs" are the tests' two paintings of the Vale of Merrow.

### What was tried

The released site was driven in Chromium with a mouse, keys and emulated touch, in windows from 360 × 640 to 1280 × 800 and two shorter ones.

- The treaty's cessions, tracts, enclaves, scraps, names and walk were compared with a separate model, on 90 paintings across the three sheets. They included noise, a chessboard, ten rings, 150 enclaves, one country everywhere and the two countries swapped. All agreed.
- Links that were damaged or opened in a second tab, Back and Forward, Undo behind dialogs, ranges of ticks, accepting 352 tracts, and a change of sheet during Walk it.
- Killing the browser and starting it again. The painting came back each time.
- The sealed treaty printed to a PDF, which is whole on its three pages.
- A stroke on the most crowded maps, with the Exchange, Enclaves, Walk or Offer tab open. It took about 0.15 s at worst.

### Bugs

**1. After a crash, a good link can be dropped without a word.**
- Input: in a new browser profile, paint 20 E, 20 N, then 22 E, 21 N and 25 E, 21 N for Aldory on Merrow. Two seconds later, kill all of the browser's processes with SIGKILL. Start it again, straight at a link to Theirs.
- Right answer: the page asks Open it, Compare or Keep mine, as it does after an ordinary quit. README.md says that a link asks if it would replace your work, and otherwise just opens.
- What it did: it showed my three cells, with no question, no message and no offer. Undo was disabled, and the link's proposal was gone from the address, so a reload didn't help. Someone who has just followed the other side's link is looking at their own map instead.
- It also happens if the painting was on Oxbow Meadows. Then the link should just open, but Merrow shows its old border, as if the other side proposed no change. That was seen even with 14 strokes over 20 seconds, and a kill 10 seconds after the last.
- It was seen in seven runs. It didn't happen when the link's sheet had work from an earlier session, or when the kill came 8 or 15 seconds after just three clicks.

**2. A zoomed map doesn't pan to an enclave or a scrap that's picked again.**
- Input: on Merrow's old border at 1280 × 800, open Enclaves and click Sorel. Press the map's + three times for a closer look, which leaves Sorel out of view. Click Sorel again, or press Enter on it.
- Right answer: the map pans to Sorel. The tab says "Pick one to find it on the map", and README.md says "A zoomed map pans to what you pick."
- What it did: nothing. Sorel's row stayed selected, and the map stayed on the land east of Vauclair. Picking Lunel and then Sorel does show it. A scrap does the same: paint 0 E, 0 N for Brevia, and pick Land south of Nook.

### For the owner to decide

Each of these was seen, and could hurt a user. README.md allows the first six.

1. **Should a draft give two lands one name?** On Merrow's old border, paint 9 E, 4 N for Brevia. Article 1 says "Land south of Lunel passes to Brevia: 1 km²…", and Article 2 says "Land south of Lunel belongs to Brevia, and is surrounded by Mainland Aldory." They read as one place, but the second is the cell 12 E, 2 N.
2. **Should a double tap count once if the finger slips?** At 360 × 640, a cell is about 11 px wide. With Hand over, two quick taps on Sorel that were 3 px apart, on either side of a grid line, gave all 284 km² of Mainland Aldory to Brevia. Undo takes it back.
3. **Should Open it keep a copy of the proposal that it replaces?** Links often open in a new tab. With Sealed in one tab, open Theirs in a second, press Open it and close that tab. The first now shows Theirs with Undo disabled, and Sealed is gone for good.
4. **Should a link have a check digit?** Sealed's link with one digit changed opened, with no warning, as a proposal that differs by four cells.
5. **Should Put it away ask first, or be undone?** One click removes the offer. Neither Undo nor Back brings it back, so the link has to be found again.
6. **Should the map stay in view in a window under 640 px tall?** A phone's browser bars can leave less than that. At 390 × 620, and on its side at 844 × 390, the map is wholly off the screen during Walk it.
7. **Should the tools' keys work in the list of enclaves?** Pick Sorel there, press H for Hand over, and click Sorel on the map. The key is ignored, so the click paints one cell for Aldory.

## 2027-01-08, of edafff1

A second look at the same code, where the first didn't look. There are two more bugs. In each, the page paints land that nobody meant to paint, and saves it. Undo takes it back, if it's noticed before a reload. No figure was wrong.

### What was tried

The released site was driven in Chromium with a mouse, keys and emulated touch, in windows from 360 × 640 to 1920 × 1080, including upright tablets.

- The Exchange, Enclaves and Offer tabs, and every term but the roads, were compared with a separate model on 24 pairs of paintings across the three sheets. The lists were scrolled from end to end, with up to 200 enclaves and 173 tracts. All agreed, and so did With ticked and Accept ticked.
- Double clicks on each dialog's buttons, painting on a scrolled page, a pinch, and a stroke that leaves a zoomed map.
- A tab that was frozen, or left and returned to by Back, while another tab painted. Nothing was lost.
- Eight more kills of the browser, each with work from an earlier session. No painting was lost. Bug 1 above also happens if that earlier work was on another sheet, or was cleared by Start over.
- Dark mode, forced colors, Caps Lock, a site on plain HTTP, and 1,400 random clicks and keys with an offer on the table.
- Printing a seven-page draft from a phone's window, printing sideways, and printing in dark mode.

### Bugs

**3. A double click on Compare or Keep mine changes my proposal.**
- Input: at 1280 × 800, with Sealed as my proposal, open a link to Theirs and double-click Compare.
- Right answer: my proposal is still Sealed, and the offer has five tracts. The dialog says "Compare keeps yours", and README.md says that comparing never changes the proposal.
- What it did: it painted 27 E, 7 N for Aldory, which is the cell under the button. That made an enclave and a tangled road, "Both governments agree!" went away, and the Offer tab listed a sixth tract, Land south of Montbrev. The cell was still Aldory's after a reload.
- Keep mine paints 23 E, 7 N in the same way. Open it paints 30 E, 7 N, so what's shown isn't what the other side sent.
- Start over's question does it too. With Sealed, and Hand over in hand, a double click on Keep it gave all 346 km² of Brevia to Aldory. README.md says "Declining, or Escape, changes nothing."
- It was seen with 80 and 200 ms between the clicks, and at 1920 × 1080. At 360 × 640, a double tap does it on each of those buttons but Compare. It wasn't seen at 390 × 844.

**4. On an upright tablet, the map jumps under the finger, and other cells are painted.**
- Input: at 800 × 1280, on Merrow's old border, pick Hand over and scroll to the end of the page, to read the Exchange tab. Double-tap Sorel, with both taps on the very same pixel.
- Right answer: Sorel's 9 km² pass to Aldory, as they do if the page isn't scrolled. README.md says that with Hand over "a double click or double tap counts once".
- What it did: the map moved down 13 px after the first tap, and all 284 km² of Mainland Aldory went to Brevia. With a mouse it moved 71 px, with the same result. Unlike question 2 above, this needs no slip of the finger.
- One tap with a brush is enough. With Sealed at that size, open Walk and scroll to the end of the page. Press 20 E, 6 N with Aldory, move one pixel sideways and lift. That should paint one cell. The map moved down 72 px, and four were painted, from 20 E, 6 N to 20 E, 9 N. It painted three at 820 × 1180 and 834 × 1194, and four with a mouse at 700 × 1100.
- A double tap on a tab can paint too. At 820 × 1180, with Sealed and the offer Theirs, pick Brevia, scroll to the end of the page and double-tap Enclaves. That gave 5 E, 1 N to Brevia.
- It wasn't seen on phones, or at 768 × 1024.

### For the owner to decide

Each of these was seen, and README.md doesn't rule it out.

8. **Should a stroke stop at the edge of a zoomed map?** At 1280 × 800, on Merrow's old border, press + once. With Aldory, drag east from 21 E, 11 N, and let go over the papers. Nothing changes in the part of the map that's in view, but 29 E to 31 E on that row pass to Aldory, which makes a scrap. The keys never paint out of sight.
9. **Should a pinch paint?** Only Move lets a pinch zoom. With any other tool, the first finger paints. At 390 × 844, with Hand over, a pinch that began on 20 E, 8 N gave away all 274 km² of Mainland Brevia. Undo takes it back.
10. **Should the browser's own Print give the whole walk?** With the Walk tab open on Merrow's old border, it prints 4 of the 121 legs. The treaty's Print has them all.
