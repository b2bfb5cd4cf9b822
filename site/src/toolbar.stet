import icons { Icon }
import widgets/dialog
import ./state/history
import ./state/proposal
import ./state/tools { Tool }

pub view Toolbar() {
  <div class="toolbar">
    <div class="tools" role="group" aria-label="Tools">
      <ToolButton tool={:aldory} tip="Paint cells for Aldory">
        <span class="swatch of-aldory"></span>"Aldory"
      </ToolButton>
      <ToolButton tool={:brevia} tip="Paint cells for Brevia">
        <span class="swatch of-brevia"></span>"Brevia"
      </ToolButton>
      <ToolButton tool={:hand_over} tip="Give a whole piece to the other country">
        <Icon name={icons.paint_bucket}/>"Hand over"
      </ToolButton>
      <ToolButton tool={:restore} tip="Paint cells back to their old owner">
        <Icon name={icons.eraser}/>"Restore"
      </ToolButton>
      <ToolButton tool={:pan} tip="Drag or pinch the map, without painting it">
        <Icon name={icons.hand}/>"Move"
      </ToolButton>
    </div>
    <label class="width">
      <input
        type="checkbox"
        role="switch"
        checked={tools.is_wide}
        on.change={tools.toggle_width()}
      />
      "Wide brush"
    </label>
    <History/>
  </div>
}

view ToolButton(tool: Tool, tip: Literal, children: view()) {
  <button aria-pressed={tools.tool == tool} data-tip={tip} on.click={tools.choose(tool)}>
    children()
  </button>
}

action start_over() {
  skip if running

  is_sure = await dialog.confirm(
    "Start over from the old border?",
    detail: "That clears your proposal for this sheet. Undo brings it back, until you leave or reload the page.",
    accept: "Clear it",
    decline: "Keep it",
    is_destructive: true,
  )
  if is_sure { history.propose(proposal.sheet.old_owners) }
}

view History() {
  <div class="history">
    <button
      class="ghost icon"
      aria-label="Undo"
      data-tip="Undo"
      disabled={not history.can_undo}
      on.click={history.step_back()}
    >
      <Icon name={icons.undo_2}/>
    </button>
    <button
      class="ghost icon"
      aria-label="Redo"
      data-tip="Redo"
      disabled={not history.can_redo}
      on.click={history.step_forward()}
    >
      <Icon name={icons.redo_2}/>
    </button>
    <button
      class="ghost icon"
      aria-label="Start over"
      data-tip="Start over"
      disabled={not proposal.is_changed}
      on.click={start_over()}
    >
      <Icon name={icons.trash_2}/>
    </button>
  </div>
}
