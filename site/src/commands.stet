// The keyboard's shortcuts, and the help that lists them.
import widgets/dialog
import widgets/shortcuts { Command }
import ./map/caption { Legend }
import ./state/proposal
import ./state/tools { Tool }
import ./words/terms

type Order = choose(Tool) | toggle_width | undo | redo | cancel_stroke

live commands: List<Command<Order>> = [
  Command { id: Order.choose(:aldory), label: "Paint for Aldory", keys: "a" },
  Command { id: Order.choose(:brevia), label: "Paint for Brevia", keys: "b" },
  Command { id: Order.choose(:hand_over), label: "Hand over a whole piece", keys: "h" },
  Command { id: Order.choose(:restore), label: "Restore the old owner", keys: "r" },
  Command { id: Order.choose(:pan), label: "Move the map", keys: "m" },
  Command { id: Order.toggle_width, label: "Change the brush's width", keys: "w" },
  Command { id: Order.undo, label: "Undo", keys: "mod+z" },
  Command { id: Order.redo, label: "Redo", keys: "mod+shift+z" },
  Command { id: Order.cancel_stroke, label: "Drop the stroke that you're making", keys: "escape" },
]

var listener = shortcuts.Listener()

pub fn press_key(event: KeyEvent) {
  order = @listener.press(event, @commands) else return
  match order {
    :choose(tool) => tools.choose(tool)
    :toggle_width => tools.toggle_width()
    :undo => proposal.step_back()
    :redo => proposal.step_forward()
    :cancel_stroke => proposal.cancel_stroke()
  }
}

pub view HelpDialog(on.close) {
  <dialog.Dialog aria-label="How it works" on.close={on.close()}>
    <h2>"You are the boundary commission"</h2>
    <p>
      "Paint each cell with its proposed owner. Both governments will sign once no enclaves or scraps are left, "
      "no road is tangled by crossing the border more than once, and the land and farms come out about even."
    </p>
    <p>{terms.what_a_scrap_is}</p>
    <p>
      "They won't move many people, so mind the towns. They won't pay for many markers either, "
      "and every turn of the border needs one."
    </p>
    <Legend/>
    <p>
      "On the map, the arrow keys move, Space uses the tool, and Shift with an arrow paints as it goes."
    </p>
    <shortcuts.Sheet commands={@commands}/>
    <footer><button on.click={on.close()}>"Close"</button></footer>
  </dialog.Dialog>
}
