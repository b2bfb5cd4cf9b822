import icons { Icon }
import ./state/proposal
import ./state/tools { Tool }

pub view Toolbar() {
  <div class="toolbar">
    <div class="tools" role="group" aria-label="Tools">
      <ToolButton tool={:aldory} tip="Paint cells for Aldory">
        <span class="swatch of-aldory"></span>"Aldory"
      </ToolButton>
      <ToolButton tool={:brevia} tip="Paint cells for Brevia">
        <span class="swatch of-brevia"></span>"Brevia"
      </ToolButton>
      <ToolButton tool={:hand_over} tip="Give a whole piece to the other country">
        <Icon name={icons.paint_bucket}/>"Hand over"
      </ToolButton>
      <ToolButton tool={:restore} tip="Paint cells back to their old owner">
        <Icon name={icons.eraser}/>"Restore"
      </ToolButton>
      <ToolButton tool={:pan} tip="Drag or pinch the map, without painting it">
        <Icon name={icons.hand}/>"Move"
      </ToolButton>
    </div>
    <label class="width">
      <input
        type="checkbox"
        role="switch"
        checked={tools.is_wide}
        on.change={tools.toggle_width()}
      />
      "Wide brush"
    </label>
    <History/>
  </div>
}

view ToolButton(tool: Tool, tip: Literal, children: view()) {
  <button aria-pressed={tools.tool == tool} data-tip={tip} on.click={tools.choose(tool)}>
    children()
  </button>
}

view History() {
  <div class="history">
    <button
      class="ghost icon"
      aria-label="Undo"
      data-tip="Undo"
      disabled={not proposal.can_undo}
      on.click={proposal.step_back()}
    >
      <Icon name={icons.undo_2}/>
    </button>
    <button
      class="ghost icon"
      aria-label="Redo"
      data-tip="Redo"
      disabled={not proposal.can_redo}
      on.click={proposal.step_forward()}
    >
      <Icon name={icons.redo_2}/>
    </button>
    <button
      class="ghost icon"
      aria-label="Start over"
      data-tip="Start over"
      disabled={not proposal.is_changed}
      on.click={proposal.start_over()}
    >
      <Icon name={icons.trash_2}/>
    </button>
  </div>
}
