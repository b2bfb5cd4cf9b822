# Border Land Swap

Aldory and Brevia are tidying a tangled frontier, and you are their boundary commission. Paint each cell with its proposed owner. The page totals the land, farms and residents that pass each way, finds the enclaves, the scraps that are cut off from their country and the roads that cross repeatedly, puts numbered markers at the turns, and writes the border out as a walk.

It's a web page with no server, written in Stet. Stet's pages are experimental, and this one has been tried only in Chromium.

    stet run --watch    # serves the page, and prints its address
    stet test           # runs the tests, some of them in Chromium
    stet prove          # proves the claims
    stet release        # writes the site to site/dist

## Using it

- Pick **Aldory** or **Brevia** and drag across the map. **Hand over** gives away a whole piece at a click, and **Restore** paints the old owner back. **Help** explains the map's symbols and lists the keys, which can paint too.
- Both governments sign once the seven terms under the map are met. There are three sheets, and each can be solved.
- Pick an enclave, a scrap, a tract, a road or a leg in the papers to see it on the map. **Walk it** goes through the legs in turn. A zoomed map pans to what you pick, even to an enclave or a scrap that's picked already, and follows the arrow keys.
- **Treaty** has the whole text, to print or download. It lists each tract that passes, and its map shows the old border and the ceded land, with a key. **Copy a link** gives you the proposal to send to the other side.

To bargain over the other side's answer:

1. With your own proposal painted, open their link and press **Compare**. That keeps yours, and lays theirs on the table as the offer.
2. The **Offer** tab lists the tracts from yours to theirs, and follows your painting. The map outlines each in violet, and dots it in the color of the country that would get it.
3. Tick the tracts that you'd grant. In the list, the arrow keys move, Ctrl+Home and Ctrl+End go to its ends, Enter picks and Space ticks. On the map, each cell of a ticked tract has a check mark in place of its dots, in the same color. Below the list are the seven terms as **Mine**, **With ticked** and **Theirs**, all measured from the old border. The rest of the page goes by your proposal alone.
4. **Accept ticked** paints those tracts as the offer has them. **Put it away** removes the offer.

## The rules that it keeps

The proofs hold for any painting, and cover what the page works out from it. A piece is a joined stretch of one country's land, and the next section defines scraps and tracts. These parts are only tested, for every rule:
- That the page works from the right sheet and painting, and puts the right answer in each place on the map, in the tabs and in the treaty that's shown or downloaded.
- That separate lands in one list have different names. It's checked as the page is built that no two villages on a sheet share one.
- That a grid reference, such as "12 E, 2 N", is the right one for its cell or marker.

**Following the written legs retraces every border edge exactly once.**
- Proved: the legs run along each edge between the two countries once, and along no other, nor along the frame. Each leg's heading and length lead to its end, where the next leg of that line starts at a right angle. Aldory is always on the left, and Brevia on the right. There's a marker at each end of each leg and nowhere else, and no two have the same number.
- Proved: each line of border either closes in a loop, or runs from frame to frame. Each loop starts at the north-west corner of an enclave's first cell, and runs along just the edges between that enclave and the piece that surrounds it. Every enclave has such a loop.
- Proved: the written walk has one sentence for each leg. It says rightly whether each line closes or leaves the map, and a loop's title names its enclave.
- Only tested: what each leg's sentence says, including its turn, heading, distance, marker and landmarks. So are the other titles and opening words, the order of the markers' numbers, and copying the walk into the treaty. The tests follow the words alone, on generated maps, on the page and in a download.

**What one country gains always equals what the other gives up.**
- Proved: each country's account is added up separately, and the two agree for land, farms and residents. Each gain is the total on the cells that pass that way, with every farm and villager counted. The countries together have as much afterward as before.
- Checked as the page is built: no two villages on a sheet share a cell, which that count relies on.
- Only tested: the treaty's two sentences on what each country cedes, and naming the villages that change hands.

**Every enclave is listed with the piece that surrounds it, however deeply they're nested.**
- Proved: each enclave is found whole and once, and nothing else is. The piece that it's listed with is the other country's, touches it, and lies across every way from it to the edge of the map. The treaty has one clause for each enclave, which gives its owner and that piece.

**Every scrap is listed once, and nothing else is listed as one.**
- Proved: a cell is in one scrap if there's no way home from it and it isn't in an enclave, and otherwise it's in none. Each scrap is whole, and they're in the order of their first cells. The treaty's article on enclaves ends with one clause for each, which gives its area and owner.

**Every cell on which two paintings differ is in exactly one tract, and no other cell is.**
- Proved: that holds for any two paintings. Each tract is whole and goes to the country that the second painting gives it, and they're in the order of their first cells. A country's tracts add up to its gains in land, farms and residents. The treaty's first article ends with one clause for each tract from the old border, with its figures.

**The village in a name such as "Land south of Lunel" is really the nearest, and the direction is true.**
- Proved: each enclave, surrounding piece, scrap and tract that has no village, and isn't a mainland, is given such a name. No village is nearer to the land, ties are settled as the next section says, and the direction leads from the village to the land's nearest cell. If the name adds a grid reference, it's for that cell.
- Only tested: which piece is a mainland, naming land after its own largest village, and adding a reference just where a name would be shared.

**An enclave has the same name in the Enclaves tab, the walk and the treaty.**
- Proved: the title of its loop and its clause in the treaty give it the same name, which depends only on the sheet and the painting.
- Only tested: that the Enclaves tab gives it that name too.

**Accepting changes just the cells that the map marks as ticked, and the terms are then what With ticked showed.**
- Proved, for any choice of tracts: accepting gives each of their cells the offer's owner, and leaves every other cell alone. The cells that are due a country's check mark are just those that would pass to it.
- Only tested: that the chosen tracts are the ticked ones, and that the terms are then what With ticked showed.

**Comparing, ticking and putting an offer away never change the proposal.**
- Checked as the page is built: the code for Compare and for Put it away can't call the code that saves a proposal.
- Only tested: that ticking changes nothing, and that each button runs the right code.

**Under a sealed treaty, everyone can walk home.**
- Proved: if the treaty counts as agreed, there's a way from every cell, across sides and within its country, to a cell at the frame that this country held before.

**Both governments sign when all seven terms are met, and only then.**
- Proved: the treaty counts as agreed just when there's no enclave, scrap or tangled road, neither country is left short of more land or farms than the sheet allows, and the residents who move and the markers are within its limits. A road's crossings are just the places where its owner changes, and it's tangled if it has two or more. The figure that each term is judged by is the true one.
- Checked as the page is built: no road jumps a cell or doubles back.
- Only tested: the page's "Both governments agree!", the treaty's preamble and seals, and that each sheet can be solved.

It's also proved that Hand over changes one whole piece and nothing else, and that finding the border, enclaves, scraps, tracts and totals never fails or hangs. It's only tested that the other work, such as naming land and writing the treaty, always finishes. Brushes, double clicks, pinches, Start over, Undo, saving, links, recovery from a crash, clearing ticks, clicks and taps on rows, and the layout are only tested too.

## What the brief left open

- A cell is 1 km². Land that reaches the frame goes on beyond it, so it's never an enclave, and the frame isn't border.
- Where four cells meet as on a chessboard, the north-west and south-east ones are joined into one piece, whichever country has them, and the map draws a neck there. Without some such rule, an enclave could be ringed by several pieces and surrounded by none. The walk passes that corner's one marker twice.
- A patch is all the cells of one country that can be reached from one another across sides. Nobody walks through a corner, even at a neck. A patch leads home only if it has a cell at the frame that its country also held under the old border, since the land beyond the frame isn't being exchanged.
- A scrap is a patch that doesn't lead home, and isn't an enclave or part of one. One scrap stops the treaty. It's named after its largest village, or else after the nearest one. Scraps are listed by their first cells, north to south and then west to east. The first cell is the westernmost in the northernmost row.
- Between two paintings, a tract is all the cells that pass the same way and can be reached from one another across sides. Tracts are named and ordered as scraps are. The treaty's first article ends with a clause for each tract from the old border to the proposal.
- A road crosses repeatedly, or is "tangled", if it crosses more than once.
- A farm has six residents. A piece is named after its largest village, or else after the nearest one, unless it's a country's mainland.
- Land with no village is named after the nearest town or village of either country, as in "Land south of Lunel". That's measured in a straight line, from the middle of the village's cell to the middle of the land's nearest cell. Of villages that are equally near, the one with more residents is taken, and of cells that are equally near to it, the northernmost and then the westernmost. The direction from the village to that cell goes by the longer offset, and is north or south if they're equal. An enclave has the same name in the Enclaves tab, the walk and the treaty.
- Separate lands in one list never share a name, since that would leave a treaty's clause in doubt. Where they would, each adds the reference of its nearest cell, as in "Land south of Lunel (12 E, 2 N)". The enclaves, the pieces that surround them and the scraps count as one list. The treaty's tracts are another, and so are the offer's. So in a draft, a tract in the first article may have the name of other land in the second. A sealed treaty has no enclave or scrap, so there it can't.
- In any window of at least 360 × 640, each name can be read in full, and wraps if it must.
- A link has to name a known sheet, or its proposal isn't opened. Links have no check digit: one that's cut short is refused, but a changed digit opens a different proposal.
- A link asks Open it, Compare or Keep mine only if it would replace your work. On a sheet that still has its old border, it just opens.
- After a crash, the latest work comes back a moment after the page opens. A link that has opened meanwhile is then taken afresh, so it asks if it would replace that work. Recovered work is told from another tab's by when it was saved.
- A stroke or a Compare that's made in the moment before a crash's work comes back can be overwritten.
- Each sheet has one offer at most, which is saved as its proposal is. Another Compare replaces it, and Put it away removes it. Nothing else changes it, not even Open it, Undo or Start over. Comparing, ticking and putting an offer away never change your proposal.
- Accept ticked changes just the ticked tracts' cells, in one step that Undo takes back. It needs at least one tick, and may break a term.
- Ticks aren't saved. They survive a look at the other papers, and any change of proposal, offer or sheet clears them, even from another browser tab. A stroke counts as soon as it changes a cell, even if it's then dropped.
- Each country is named once on the map, if it has five cells in a row anywhere. A village's name moves aside for numbered markers, if there's a clear place nearby. A grid number on the frame is left out where a numbered marker would overlap it. A grid reference never breaks across lines on the page, and nor does a figure with its km or km². Both have plain spaces in a download.
- With Hand over, a double click or double tap counts once. That's a press on the same cell within half a second of the last, with no change to the painting between them. Quick clicks on different cells each count, and so does each press of Space or Enter.
- A double click or double tap on a dialog's button counts once, and so does one beside a dialog that closes it. After such a click, a press is ignored if it comes within half a second and 40 pixels of the last, whatever is under it.
- Start over asks first. Declining, or Escape, changes nothing. Accepting is one step that Undo takes back.
- In any window of at least 360 × 640, the map stays in view when something is picked in the papers. During Walk it, so do the current leg's words. The map is drawn smaller where that's needed. One that's zoomed in stays so, and pans.
- In any such window, however it's scrolled, neither painting nor opening another paper moves the map. For that, the papers under the map are always the same height. A press with a brush or Hand over pauses Walk it. If the map is still gliding from a pan or a zoom, a press that slips by 16 pixels or less goes by where the map was when it came down.
- In any such window, one click or tap on a row that's in view acts on that row, once, however the page, the tab or the list is scrolled. Ticking a box scrolls nothing, and Walk it pauses as soon as a leg is pressed. A name that's partly hidden is uncovered once it's picked, and the keys bring their row into view.
- A pinch never paints, and zooms only with Move. A second finger drops whatever the first has done since it came down, even if one of them has missed the map, and no finger paints until all have lifted. So Hand over by a finger is a stroke too, which is kept when it lifts.
- Escape, Undo, an interrupted touch or a change of sheet drops a stroke that's under way. Redo does nothing during one.
- A stroke goes on past the edge of a zoomed map, where it paints out of sight.
- The tools' keys don't work in the list of enclaves, where typing goes to a row.
- Only the treaty prints the whole walk. The browser's own Print gives just the legs that fit the Walk tab.
- Each sheet's proposal is saved in the browser, where it outlasts a crash. A real crash has only been tried by hand. Undo's history isn't saved. When another tab changes a sheet, that sheet's history is cleared, and a stroke that's under way on it is dropped.

## The code

In site/src, rules/ has the rules and their proofs, atlas/ the three sheets and how a painting stands on one, and words/ the prose. None of those has a var or a view. The claims in rules/survey.stet sum up what's proved of a border, and each file in rules/proofs/ begins with its argument in words. state/ has the page's vars, and map/ and panels/ have its views.

The page uses Stet's look, data_table and its grid, tree_view, zoomable, undo, icons, tabs, dialog, toasts, tooltips and shortcuts. It leaves out panes, because the map has a fixed shape and is already as large as fits, so a divider could only shrink it. It leaves out gestures, because the double click that matters is on a dialog that has gone, and a pinch's other finger may be off the map. It leaves out menus and combobox, because its few choices all fit in view.
