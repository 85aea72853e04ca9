// Gives a click or a double click under Herd to the cell of its first press. That press may end an
// open edit, which can move the table, and the grid would go to whichever cell slid under the
// pointer.
import browser
import extra/data_table/cells { Cell }
import extra/data_table/grid
import ../animal { Animal }
import ./browser_events { swallow, target_of }

// `on.press` has the cell, before the grid hears of the press and anything moves.
pub helper steering(cursor: grid.cursor<Animal>, on.press: Cell) {
  var has_pressed_cell = false

  // A captured event is heard before the grid acts on it. It's the whole page that's listened to,
  // since the table may have moved out from under a second press.
  pub fn listen() {
    document.on_mousedown(event => hear_press(event), capture: true)
    document.on_mousedown(event => end_drag_if_moved(event.client_x, event.client_y))
    document.on_click(event => if repeats_a_press(event) { swallow(event) }, capture: true)
    document.on_dblclick(event => hear_double_click(event), capture: true)
  }

  fn hear_press(event: MouseEvent) {
    if repeats_a_press(event) {
      swallow(event)
      return
    }

    pressed = cell_of(target_of(event))
    @has_pressed_cell = pressed is not none
    if pressed is some(cell) { on.press(cell) }
  }

  // The first press has put the cursor on its cell, so the rest count there, wherever they land.
  fn repeats_a_press(event: MouseEvent) -> Bool {
    @has_pressed_cell and event.detail >= 2 and target_of(event)?.id != cursor.editor_id
  }

  fn hear_double_click(event: MouseEvent) {
    if not repeats_a_press(event) { return }
    swallow(event)
    cursor.open()
  }

  // The grid would take a cell that has slid under the pointer for one that she has dragged to.
  action end_drag_if_moved(x: F64, y: F64) {
    restart if running

    await next_draw()
    if cell_of(document.element_from_point(x, y)) != cursor.cell { cursor.end_drag() }
  }
}

// The headers are the first row, and the ticks are the first column.
fn cell_of(element: Element?) -> Cell? {
  td = try element?.closest("td[aria-selected]:not(.is-edited)")
  row = try td.closest("tr")?.get_attribute("aria-rowindex")?.to_int()
  Cell { line: row - 2, column: td.cell_index - 1 }
}
