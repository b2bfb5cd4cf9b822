// The keyboard's shortcuts, and the help that lists them.
import widgets/dialog
import widgets/shortcuts { Command }
import ./map/caption { Legend }
import ./state/history
import ./state/press
import ./state/tools { Tool }
import ./words/terms

type Order = choose(Tool) | toggle_width | undo | redo | drop_press

live commands: List<Command<Order>> = [
  Command { id: Order.choose(:aldory), label: "Paint for Aldory", keys: "a" },
  Command { id: Order.choose(:brevia), label: "Paint for Brevia", keys: "b" },
  Command { id: Order.choose(:hand_over), label: "Hand over a whole piece", keys: "h" },
  Command { id: Order.choose(:restore), label: "Restore the old owner", keys: "r" },
  Command { id: Order.choose(:pan), label: "Move the map", keys: "m" },
  Command { id: Order.toggle_width, label: "Change the brush's width", keys: "w" },
  Command { id: Order.undo, label: "Undo", keys: "mod+z" },
  Command { id: Order.redo, label: "Redo", keys: "mod+shift+z" },
  Command { id: Order.drop_press, label: "Drop the stroke that you're making", keys: "escape" },
]

var listener = shortcuts.Listener()

pub fn press_key(event: KeyEvent) {
  order = @listener.press(event, @commands) else return
  match order {
    :choose(tool) => tools.choose(tool)
    :toggle_width => tools.toggle_width()
    :undo => history.step_back()
    :redo => history.step_forward()
    :drop_press => press.drop()
  }
}

pub view HelpDialog(on.close) {
  <dialog.Dialog aria-label="How it works" on.close={on.close()}>
    // If Close had the focus, the help would open at its end.
    <h2 tabindex="-1" autofocus>"You are the boundary commission"</h2>
    <p>
      "Paint each cell with its proposed owner. Both governments will sign once no enclaves or scraps are left, "
      "no road is tangled by crossing the border more than once, and the land and farms come out about even."
    </p>
    <p>{terms.what_a_scrap_is}</p>
    <p>
      "They won't move many people, so mind the towns. They won't pay for many markers either, "
      "and every turn of the border needs one."
    </p>
    <Legend/>
    <p>
      "On the map, the arrow keys move, Space uses the tool, and Shift with an arrow paints as it goes."
    </p>
    <shortcuts.Sheet commands={@commands}/>
    <BargainingHelp/>
    <footer><button on.click={on.close()}>"Close"</button></footer>
  </dialog.Dialog>
}

view BargainingHelp() {
  <h2>"Bargaining over an offer"</h2>
  <p>
    {terms.how_to_get_an_offer}
    " Each sheet keeps one offer, until you compare another or put it away."
  </p>
  <p>"The Offer tab lists the tracts from your proposal to theirs. " {terms.what_a_tract_is}</p>
  <p>
    "Tick those that you'd grant. The tab shows the terms as Mine, With ticked and Theirs, each measured from the old border. "
    "Your proposal doesn't change until you press Accept ticked, which Undo takes back. "
    "Any change of proposal, offer or sheet clears the ticks."
  </p>
  <p>{terms.keys_for_tracts}</p>
  <p>
    "The treaty has a clause for each tract from the old border to your proposal, and its map stripes that land."
  </p>
}
