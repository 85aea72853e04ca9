// Keeps what's typed under Herd with the animal whose cell she chose. Left to itself, the grid's
// cursor moves on from an edit that the herd book has refused, falls on another row when its own is
// hidden or gets a new tag, and goes to whichever cell slides under the pointer.
import browser
import extra/data_table
import extra/data_table/cells { Cell }
import extra/data_table/grid
import ../animal { Animal, Tag }
import ../entries { Correction }
import ../renaming { tag_now }
import ./commands

// `on.save` has the reason for a refusal, or none if the edit was kept.
pub helper typing(table: data_table.table<Animal>, on.save: Text?) {
  // This is none until she first uses the grid.
  var chosen: Tag? = none

  // From when the grid takes the cursor away by itself, until she chooses again.
  var is_adrift = false
  var was_refused = false
  var has_pressed_cell = false

  pub live cursor = grid.cursor(
    table,
    can_edit: (_, field) => field != "records" and not @is_adrift,
    on.edit: save(value),
  )

  pub live current = table.row_at(try @cursor.lines.get(try @cursor.cell?.line)?.position())?.record
  pub live left_behind = if @current?.tag == @chosen { none } else { @chosen }
  live tags = table.matching_rows().map(animal => animal.tag)

  fn choose(tag: Tag?) { (@chosen, @is_adrift) = (tag, false) }

  // A new sort, search or filter sends the cursor to the top.
  task note_new_query {
    restart on table.shown_query

    @is_adrift = @chosen is not none
  }

  task follow_her_row {
    restart on @tags

    if @is_adrift { return }
    tag = @chosen else return
    (some(line), some(cell)) = (@tags.find(tag), @cursor.cell) else {
      @is_adrift = true
      return
    }

    if line != cell.line { @cursor.go_to(Cell { ..cell, line }) }
  }

  // This comes after the two above, so any move that's left is her own.
  task note_her_move {
    restart on @current?.tag

    if @chosen is not none and not @is_adrift { @chosen = @current?.tag }
  }

  fn save(edits: [grid.Edit<Animal>]) {
    corrections = edits.map(it => Correction { seen: it.before, typed: it.after })
    renamed = commands.correct(corrections) catch refusal {
      @was_refused = true
      on.save(refusal.message)
      return
    }

    @chosen = @chosen.map(tag => tag_now(renamed, tag))
    on.save(none)
  }

  // The editor calls this before the grid hears the key. The rows stay as they were drawn until
  // it returns, so a change of line is Enter's own.
  pub fn press_in_editor(event: KeyEvent) {
    if event.key is not "Enter" | "Tab" { return }
    (some(editing), some(cell)) = (copy @cursor.editing, @cursor.cell) else return
    event.stop_propagation()
    @was_refused = false
    @cursor.press_in_editor(event)
    if @was_refused {
      reopen(cell, editing.text)
    } else if @cursor.cell?.line != cell.line {
      choose(@current?.tag)
    }
  }

  // The grid moves the focus as it closes an editor, and the caret as it opens one. Each has to be
  // over before the next step, and no key can come in between.
  action reopen(cell: Cell, refused: Text) {
    restart if running

    @cursor.go_to(cell)
    await next_draw()
    if not @cursor.begin() { return }
    await next_draw()
    @cursor.set_text(refused)
    Window.scroll_into_view(@cursor.editor_id)
    await next_draw()
    document.get_element_by_id(@cursor.editor_id)?.as<HTMLInputElement>()?.select()
  }

  // A captured event is heard before the grid acts on it. It's the whole page that's listened to,
  // since the table may have moved out from under a second press.
  pub fn listen() {
    document.on_keydown(event => hear_key(event), capture: true)
    document.on_mousedown(event => hear_press(event), capture: true)
    document.on_mousedown(event => end_drag_if_moved(event.client_x, event.client_y))
    document.on_click(event => if repeats_a_press(event) { swallow(event) }, capture: true)
    document.on_dblclick(event => hear_double_click(event), capture: true)
  }

  // Moving along a row doesn't choose its animal, since she may think that it's still hers.
  fn hear_key(event: KeyboardEvent) {
    if target_of(event)?.id != @cursor.id { return }
    move = cells.move_for(event.key, event.ctrl_key or event.meta_key, false)
    leaves_row = move is some(it) and it is not :back | :forward | :start | :end
    if @left_behind is none or leaves_row { choose(@current?.tag) }

    // A space in what she types would tick the row.
    if @is_adrift and event.key == " " { swallow(event) }
  }

  fn hear_press(event: MouseEvent) {
    if repeats_a_press(event) {
      swallow(event)
      return
    }

    pressed = cell_of(target_of(event))
    @has_pressed_cell = pressed is not none
    if pressed is some(cell) { choose(@tags[cell.line]) }
  }

  // The first press has put the cursor on its cell, so the rest count there, wherever they land.
  fn repeats_a_press(event: MouseEvent) -> Bool {
    @has_pressed_cell and event.detail >= 2 and target_of(event)?.id != @cursor.editor_id
  }

  fn hear_double_click(event: MouseEvent) {
    if not repeats_a_press(event) { return }
    swallow(event)
    @cursor.open()
  }

  // The grid would take a cell that has slid under the pointer for one that she has dragged to.
  action end_drag_if_moved(x: F64, y: F64) {
    restart if running

    await next_draw()
    if cell_of(document.element_from_point(x, y)) != @cursor.cell { @cursor.end_drag() }
  }
}

fn target_of(event: Event) -> Element? { event.target?.as<Element>() }

// The headers are the first row, and the ticks are the first column.
fn cell_of(element: Element?) -> Cell? {
  td = try element?.closest("td[aria-selected]:not(.is-edited)")
  row = try td.closest("tr")?.get_attribute("aria-rowindex")?.to_int()
  Cell { line: row - 2, column: td.cell_index - 1 }
}

fn swallow(event: Event) {
  event.prevent_default()
  event.stop_propagation()
}
