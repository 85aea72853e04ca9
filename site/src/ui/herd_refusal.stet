// Keeps the reason for a refusal under Herd, and puts a refused edit back in its cell. The grid
// can't be told that the herd book has refused an edit, and would move on as if it had been kept.
import browser
import extra/data_table/cells { Cell }
import extra/data_table/grid
import widgets/toasts
import ../animal { Animal }
import ../refusals { Refusal }

type Answer = kept | refused(reason: Text)

// `on.change_line` is for when Enter ends an edit that isn't refused, and goes to another row.
pub helper retyping(cursor: grid.cursor<Animal>, on.change_line) {
  // What the herd book said to her latest change.
  var answer: Answer? = none

  pub live reason: Text? = if @answer is some(:refused(text)) { text } else { none }

  pub fn note_kept() { @answer = :kept }

  pub fn note_refused(refusal: Refusal) { @answer = :refused(refusal.message) }

  // The editor calls this before the grid hears the key. The rows stay as they were drawn until
  // it returns, so a change of line is Enter's own.
  pub fn press_in_editor(event: KeyEvent) {
    if event.key is not "Enter" | "Tab" { return }
    (some(editing), some(cell)) = (copy cursor.editing, cursor.cell) else return
    event.stop_propagation()
    earlier = @answer.take()
    cursor.press_in_editor(event)
    if @reason is not none {
      reopen(cell, editing.text)
    } else if cursor.cell?.line != cell.line {
      on.change_line()
    }

    // The book isn't asked about text that's unchanged, or that the grid itself can't read.
    if @answer is none { @answer = earlier }
  }

  // The grid moves the focus as it closes an editor, and the caret as it opens one. Each has to be
  // over before the next step, and no key can come in between.
  action reopen(cell: Cell, refused: Text) {
    restart if running

    cursor.go_to(cell)
    await next_draw()
    if not cursor.begin() { return }
    await next_draw()
    cursor.set_text(refused)
    Window.scroll_into_view(cursor.editor_id)
    await next_draw()
    document.get_element_by_id(cursor.editor_id)?.as<HTMLInputElement>()?.select()
  }

  // A click on another screen ends an open edit, and would take its refusal out of sight. This task
  // does nothing until it's stopped, as the table goes.
  task report_on_leaving {
    on_exit(() => {
      if (cursor.editing?.problem else @reason) is some(reason) {
        toasts.show("An edit wasn't kept. {reason}", kind: :error)
      }
    })

    await until false
  }
}
