# Border Land Swap

This page is a map for negotiating an exchange of land. Two invented countries, Aldory and Brevia, are tidying a tangled frontier, and you are their boundary commission. You paint each cell of the map with its proposed owner. The page totals what passes each way, finds the enclaves, which are pieces of one country that the other wholly surrounds, and writes the border out as a walk between numbered markers. Your aim is a border that both governments will sign.

## Run it and try it

The page is written in Stet, and needs no server of its own. Run these commands in this folder.

    stet run --watch    # serves the page, and prints its address
    stet test           # runs the tests, some of them in Chromium
    stet prove          # proves the claims
    stet release        # writes the site to site/dist

Open the address that the first one prints. You'll see the Vale of Merrow, with its old border. If you've painted it before, press **Start over** and then **Clear it**.

1. Press **Hand over**. Click the dot of Sorel, in the north-west, and then that of Farthing, in the south-east. Each of those enclaves is painted in the other country's color.
2. Read the **Exchange** tab. Aldory "Gains Sorel." and Brevia "Gains Farthing." Its table has these figures.

   | Passing | To Aldory | To Brevia | Balance |
   |-|-|-|-|
   | Land, km² | 9 | 8 | Aldory +1 |
   | Farms | 1 | 0 | Aldory +1 |
   | Residents | 96 | 110 | Brevia +14 |

3. Open the **Enclaves** tab. It says "7 enclaves, 3 of them inside another." The deepest is Thimble, which is "5 km² of Aldory, inside Bellac".
4. Open the **Walk** tab. It says "170 km and 100 markers", and the walk starts with these words.

   > Begin at marker 1 (17 E, 0 N).
   >
   > Go north 2 km to marker 2 (17 E, 2 N).
   >
   > Turn left and go west 1 km to marker 3 (16 E, 2 N).

To go on, pick **Aldory** or **Brevia** and drag across the map, until the seven terms under it are met. The page then says "Both governments agree!", and **Treaty** has the text to print or download. **Help** explains the symbols and the keys.

## What is proved, and what is only tested

The proofs hold for any painting. They also speak of scraps, which are lands cut off from their country without being enclaves, and of tracts, which are stretches of land that change hands. The rules below define each word exactly.

**Following the walk retraces every border edge exactly once.** It's proved that its straight legs cover just the border, join at right angles, keep Aldory on the left, and have a marker at each end and nowhere else. No two markers share a number. Each line of border runs from edge to edge of the map or loops round an enclave, and every enclave has its loop. The walk has one sentence for each leg, names each loop after its enclave, and says rightly how each line ends. What a leg's sentence says, the other titles and opening words, the order of the markers' numbers and the treaty's copy of the walk are only tested.

**What one country gains always equals what the other gives up.** That's proved for land, farms and residents, and so is that each gain is the total on the cells that pass that way. The treaty's two sentences on what's ceded, and the lists of villages that change hands, are only tested.

**Every enclave is listed with the piece that surrounds it, however deeply they're nested.** It's proved that each enclave, scrap and tract is found whole and once, that nothing else is, and that the treaty has a clause for each. Scraps and tracts are in the right order, and a country's tracts add up to its gains.

**Both governments agree just when all seven terms are met.** That's proved of the one verdict that both the page and the treaty go by, and so are each term's figure and each road's crossings. When they agree, there's a way home from every cell. The banner, the preamble and the seals that show the verdict are only tested, and so is that each map can be solved.

**A name such as "Land south of Lunel" is true.** It's proved that it gives the nearest village, with ties settled as the rules say, and the right direction and cell. It's also proved that an enclave has the same name in the walk and the treaty. The other rules on names, and the names in the Enclaves tab, are only tested.

**Accepting part of the other side's painting changes just the cells that the map marks.** That's proved for any choice of tracts. The compiler also checks that the code for the buttons Compare and Put it away can't save over your own painting. It's only tested that each button runs the right code, that the chosen tracts are the ones that you ticked, that ticking changes nothing, and that the terms are then as the page foretold.

It's also proved that Hand over changes one whole piece and nothing else, and that finding the border, enclaves, scraps, tracts and totals never fails or hangs. The build checks that no two villages share a cell or a name, and that no road jumps a cell or doubles back.

**Everything else is only tested.** That includes working from the right map and painting, showing each answer in its place, grid references, and that naming land and writing the treaty always finish. It also includes brushes, presses, Undo, links, saving, crashes and the layout. The tests only simulate a crash and a touch screen, and a real crash has been tried by hand.

## The rules

### The map and the page

- A **sheet** is one of the three maps. It starts with its **old border**, and your painting of it is your **proposal**. The **papers** are the five tabs beside it.
- A **cell** is 1 km², and a farm on it has six residents. A grid reference such as "12 E, 2 N" gives its south-west corner. The **first cell** of any land is the westernmost in its northernmost row.
- The **frame** is the edge of the map. It isn't border, and the land beyond it isn't being exchanged.
- A **piece** is a joined stretch of one country's land. Where four cells meet as on a chessboard, the north-west and south-east ones are joined, or else an enclave could be ringed by several pieces and surrounded by none. The map draws a neck there, and the walk passes that corner's one marker twice.
- An **enclave** is a piece that doesn't reach the frame.
- A **patch** is all the cells of one country that can be reached from one another across sides, and never through a neck. It **leads home** if it has a cell at the frame that its country also held under the old border.
- A **scrap** is a patch that doesn't lead home, and isn't an enclave or part of one.
- A **tract** is all the cells that pass the same way between two paintings, and can be reached from one another across sides.
- A **leg** is a straight stretch of border, with a **marker** at each end. The walk round an enclave starts at the north-west corner of its first cell.
- A road is **tangled** if it crosses the border more than once.

### Names and figures

- A country's **mainland** is the piece that has over half of that country's cells at the frame. Any other piece, scrap or tract is named after its largest village.
- Land with no village is named after the nearest one of either country, as in "Land south of Lunel". That's measured in a straight line, from the middle of the village's cell to the middle of the land's nearest cell. A tie goes to the village with more residents, and then to the northernmost and westernmost cell. The direction goes by the longer offset, and is north or south if they're equal.
- Separate lands in one list never share a name. Where they would, each adds its nearest cell, as in "Land south of Lunel (12 E, 2 N)". The enclaves, the pieces that surround them and the scraps are one list, and the tracts between any two paintings are another. An enclave has the same name everywhere.
- Scraps and tracts are listed by their first cells, from north to south and then from west to east.
- The map names each country once, if it has five cells in a row anywhere. A village's name moves aside for numbered markers if there's a clear place nearby, and a number on the frame is left out where one would overlap it.
- A grid reference never breaks across lines, and nor does a figure with its km or km². Both have plain spaces in a download.

### The treaty

- The seven **terms** are that there's no enclave, no scrap and no tangled road, and that the balances of land and of farms, the residents who move and the markers are each within the sheet's limit. The treaty is a draft until all are met.
- Its first article ends with a clause for each tract from the old border to the proposal. Its map shows the old border and the ceded land, with a key.

### Painting

- A **press** lasts from when a button or a finger comes down on the map until it lifts. With a brush, it paints a **stroke**. The brushes are Aldory, Brevia and Restore, which paints the old owner back. Hand over gives away a whole piece, and Move drags the map. The keys can paint too.
- A press is kept when it lifts, as one step that Undo takes back. Hand over by the mouse, and any painting by the keys, is kept at once.
- Escape, Undo, an interrupted touch or a change of sheet drops a press that isn't yet kept. Redo does nothing during one.
- A pinch never paints, and zooms only with Move. A second finger anywhere on the page drops the first one's press, and no finger paints until all have lifted.
- A double click or double tap counts once with Hand over, on a dialog's button, and beside a dialog that it closes. Its second press is one that comes within half a second of the last. With Hand over, it has to be on the same cell, with no change to the painting between them. After a dialog, it has to be within 40 pixels, whatever is under it. Each press of Space or Enter counts.
- If the map is still gliding from a pan or a zoom, a press that slips by 16 pixels or less goes by where the map was when it came down.
- Start over asks first, and Escape declines. Accepting is one step that Undo takes back.

### Links and bargaining

- **Copy a link** gives you the proposal to send to the other side. A link that's cut short, or doesn't name a known sheet, isn't opened.
- A link asks Open it, Compare or Keep mine only if it would replace your work, and otherwise it just opens. So paint your own proposal before you open theirs.
- **Compare** keeps your proposal, and makes theirs the sheet's one **offer**. Only another Compare replaces it, and only **Put it away** removes it.
- The Offer tab lists the tracts from your proposal to the offer, and follows your painting. The map outlines each in violet, and dots it in the color of the country that would get it. In the list, the arrow keys move, Ctrl+Home and Ctrl+End go to its ends, Enter picks and Space ticks.
- **Tick** the tracts that you'd grant, and their dots become check marks. The tab shows the terms as Mine, With ticked and Theirs, all measured from the old border. The rest of the page goes by your proposal alone.
- Comparing, ticking and putting an offer away never change your proposal. **Accept ticked** paints just the ticked tracts, in one step that Undo takes back. It needs at least one tick, and may break a term.
- Ticks survive a look at the other papers. Any change of proposal, offer or sheet clears them, even from another browser tab. A press counts as soon as it changes a cell, even if it's then dropped.

### Saving

- Each sheet's proposal and offer are saved in the browser, where they outlast a crash. Ticks and Undo's history aren't saved.
- When another browser tab changes a sheet's proposal, that sheet's history is cleared, and a press on it is dropped.
- After a crash, the latest work comes back a moment after the page opens. A link that has opened meanwhile is taken afresh, so it asks if it would replace that work. Recovered work is told from another tab's by when it was saved.

### Picking, and small windows

- Pick an enclave, a scrap, a tract, a road or a leg in the papers to see it on the map. A zoomed map pans to it, even to an enclave or a scrap that's picked already, and follows the arrow keys.
- **Walk it** goes through the legs in turn. It pauses as soon as a leg is pressed, or the map is pressed with a brush or Hand over.
- These all hold in any window of at least 360 × 640, however it's scrolled.
  - Each name can be read in full, and wraps if it must.
  - The map stays in view when something is picked, and so do the current leg's words during Walk it. The map is drawn smaller if need be.
  - Neither painting nor opening another paper moves the map. For that, the papers under it are always the same height.
  - One click or tap on a row that's in view acts on that row, once, and ticking scrolls nothing. A name that's partly hidden is uncovered once it's picked, and the keys bring their row into view.

### Limits

- Stet's pages are experimental, and this one has been tried only in Chromium.
- A stroke or a Compare that's made in the moment before a crash's work comes back can be overwritten.
- Links have no check digit, so a changed digit opens a different proposal.
- In a draft, a tract in the first article may have the name of other land in the second.
- A stroke goes on past the edge of a zoomed map, where it paints out of sight.
- The tools' keys don't work in the list of enclaves, where typing goes to a row.
- Only the treaty prints the whole walk. The browser's own Print gives just the legs that fit the Walk tab.

## The code

The code is in site/src, and the page starts at app.stet. The first three of these folders have no vars or views.

- **rules/** has the rules and their proofs. The claims in survey.stet sum up what's proved of a border, and each file in proofs/ begins with its argument in words.
- **atlas/** has the three sheets. Its appraisal.stet works out how a painting stands, for both the page and the treaty.
- **words/** writes the names, the walk and the treaty.
- **state/** has what the page knows. proposal.stet gives the proposal, press.stet says what a press does, and history.stet makes and undoes steps. saved_proposals.stet saves them and hears from other tabs, sharing.stet takes links, and recovery.stet sees a link through a crash.
- **input/** turns the pointer and the map's keys into presses.
- **map/** draws the map, and **panels/** draws the papers, the terms and the treaty.
- **tests/** has the page's tests, in a folder for each subject, and what they share is in tests/helpers/. The example above is in app.tests.

A module's own tests are beside it. The paintings that tests start from are in atlas/settlements.tests and rules/helpers.tests. The slow models in words/gazetteer.tests and words/walker.tests, the spec functions and the claims may look like copies of the code. Keep them apart from it, so that one slip can't change both.

The page uses Stet's look, data_table and its grid, tree_view, zoomable, undo, icons, tabs, dialog, toasts, tooltips and shortcuts. It leaves out panes, because the map has a fixed shape and is already as large as fits. It leaves out gestures, because the double click that matters is on a dialog that has gone, and a pinch's other finger may be off the map. It leaves out menus and combobox, because its few choices all fit in view.
