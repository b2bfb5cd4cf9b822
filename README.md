# Border Land Swap

Aldory and Brevia are tidying a tangled frontier, and you are their boundary commission. Paint each cell with its proposed owner. The page totals the land, farms and residents that pass each way, finds the enclaves and the roads that cross repeatedly, puts numbered markers at the turns, and writes the border out as a walk.

It's a web page with no server, written in Stet. Stet's pages are experimental, and this one has been tried only in Chromium.

    stet run --watch    # serves the page, and prints its address
    stet test           # runs the tests, some of them in Chromium
    stet prove          # proves the claims
    stet release        # writes the site to site/dist

## Using it

- Pick **Aldory** or **Brevia** and drag across the map. **Hand over** gives away a whole piece at a click, and **Restore** paints the old owner back. **Help** lists the keys, which can paint too.
- Both governments sign once the six terms under the map are met. There are three sheets, and each can be solved.
- Pick an enclave, a road or a leg in the papers to see it on the map. **Walk it** goes through the legs in turn.
- **Treaty** has the whole text, to print or download. **Copy a link** gives you the proposal to send to the other side.

## The rules that it keeps

**Following the written legs retraces every border edge exactly once.**
- Proved, for any painting: the legs run along each edge between the two countries once, and along no other. Each leg's heading and length lead to its end, where the next leg of that line starts at a right angle. There's a marker at each end of each leg and nowhere else, and no two have the same number.
- Only tested: putting the legs into words. A walker that has just the sentences follows them on generated maps, on the page and in a downloaded treaty. It's also only tested that each line is a loop or runs from frame to frame, and that Aldory is on the left.

**What one country gains always equals what the other gives up.**
- Proved: each country's account is added up separately, and the two agree for land, farms and residents. A gain is the total on the cells that pass that way, and the countries together have as much afterward as before.
- Only tested: counting the farms and residents on a sheet, handing the ledger the old and new owners, and putting the right figure in each place on the page.

**Every enclave is listed with the piece that surrounds it, however deeply they're nested.**
- Proved, for any painting: no piece is split or merged with another, each enclave is found once, and nothing else is. The piece that it's listed with is the other country's, touches it, and lies across every way from it to the edge of the map.
- Only tested: naming the pieces, and drawing the list. That's tried with ten nested rings, and with 150 enclaves.

It's also proved that a road's crossings are just the places where its owner changes, and that Hand over changes one whole piece and nothing else. The proofs are about calls that return, so it's only tested that they do. Brushes, Undo, the terms, saving, links and the map's drawing are only tested.

## What the brief left open

- A cell is 1 km². Land that reaches the frame goes on beyond it, so it's never an enclave, and the frame isn't border.
- Where four cells meet as on a chessboard, the north-west and south-east ones are joined, whichever country has them, and the map draws a neck there. Without some such rule, an enclave could be ringed by several pieces and surrounded by none. The walk passes that corner's one marker twice.
- A road crosses repeatedly, or is "tangled", if it crosses more than once.
- A farm has six residents. A piece is named after its largest village, or else by a grid reference, unless it's a country's mainland.
- Each sheet's proposal is saved in the browser, but Undo's history isn't. A save in another tab clears that history, and drops a stroke that's under way.

## The code

In site/src, rules/ has the rules and their proofs, atlas/ the three sheets and words/ the prose. None of those has a var or a view. state/ has the page's vars, and map/ and panels/ have its views.

The page uses Stet's look, data_table, tree_view, zoomable, undo, icons, tabs, dialog, toasts, tooltips and shortcuts. It leaves out panes, because the map has a fixed shape and is already as large as fits, so a divider could only shrink it. It leaves out menus and combobox, because its few choices all fit in view.
