// Keeps what's typed under Herd with the animal whose cell she chose. Left to itself, the grid's
// cursor moves on from an edit that the herd book has refused.
import browser
import extra/data_table
import extra/data_table/cells { Cell }
import extra/data_table/grid
import ../animal { Animal }
import ../entries { Correction }
import ./farm

// `on.save` has the reason for a refusal, or none if the edit was kept.
pub helper typing(table: data_table.table<Animal>, on.save: Text?) {
  var was_refused = false

  pub live cursor =
    grid.cursor(table, can_edit: (_, field) => field != "records", on.edit: save(value))

  pub live current = table.row_at(try @cursor.lines.get(try @cursor.cell?.line)?.position())?.record

  fn save(edits: [grid.Edit<Animal>]) {
    farm.correct(edits.map(it => Correction { seen: it.before, typed: it.after })) catch refusal {
      @was_refused = true
      on.save(refusal.message)
      return
    }

    on.save(none)
  }

  // The editor calls this before the grid hears the key.
  pub fn press_in_editor(event: KeyEvent) {
    if event.key is not "Enter" | "Tab" { return }
    (some(editing), some(cell)) = (copy @cursor.editing, @cursor.cell) else return
    event.stop_propagation()
    @was_refused = false
    @cursor.press_in_editor(event)
    if @was_refused { reopen(cell, editing.text) }
  }

  // The grid moves the focus as it closes an editor, and the caret as it opens one. Each has to be
  // over before the next step, and no key can come in between.
  action reopen(cell: Cell, refused: Text) {
    restart if running

    @cursor.go_to(cell)
    await next_draw()
    if not @cursor.begin() { return }
    await next_draw()
    @cursor.set_text(refused)
    Window.scroll_into_view(@cursor.editor_id)
    await next_draw()
    document.get_element_by_id(@cursor.editor_id)?.as<HTMLInputElement>()?.select()
  }
}
