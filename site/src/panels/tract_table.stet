// The tracts from the proposal to the offer.
import browser
import extra/data_table/cells { Cell }
import extra/data_table/grid
import ../state/offer { Line }
import ../state/reading

pub view TractTable() {
  live cursor =
    grid.cursor(offer.table, can_edit: (_, _) => false, on.open: reading.toggle(:tract(value.head)))

  fn pick(line: Line, extend: Bool) {
    at = offer.differences.find_where(it => it.head == line.head) else return
    @cursor.go_to(Cell { line: at, column: 0 }, extend: extend)
    reading.toggle(:tract(line.head))
  }

  // The grid shows its row for the keys that move, but not for those that tick or pick.
  fn show_row(key: Str) {
    if key is " " | "Enter" and document.active_element?.id == @cursor.id {
      @cursor.go_to(@cursor.cell else return, extend: true)
    }
  }

  // These have to hear an event before the grid does.
  fn listen(box: HTMLElement) {
    box.on_mousedown(press => hold_still(press), capture: true)
    box.on_keydown(press => show_row(press.key), capture: true)
  }

  <grid.Grid
    class="tracts"
    table={offer.table}
    cursor={@cursor}
    label="Tracts"
    on.mount={listen(element)}
  >
    view cell(line, field) {
      match field {
        "name" => <Name line={line} on.click={pick(line, event.shift)}/>
        "residents" => "{line.residents.with_commas()}"
        else => "{offer.table.cell_text(line, field)}"
      }
    }
  </grid.Grid>
}

// A click is lost if its row moves between the press and the release. The grid scrolls at a press,
// both to take the focus and to show the cell. So it's given the focus where it stands, and never
// hears a press on a box or a name.
fn hold_still(press: MouseEvent) {
  pressed = press.target?.as<Element>() else return
  list = pressed.closest("tbody")?.parent_element else return
  list.focus(prevent_scroll: true)
  if pressed.closest(".table-select, button") is not none {
    press.prevent_default()
    press.stop_propagation()
  }
}

view Name(line: Line, ...button) {
  <button
    class="plain choice tract of-{line.to.name}"
    tabindex="-1"
    aria-pressed={reading.spotlight == some(:tract(line.head))}
    ...
  >
    <b>{line.name}</b><small>"to {line.to.title}"</small>
  </button>
}
