// Keeps the cursor under Herd with the animal whose cell she chose, or else lets no typing through.
// Left to itself, the grid's cursor falls on another row when its own is hidden or gets a new tag.
import browser
import extra/data_table
import extra/data_table/cells { Cell }
import extra/data_table/grid
import ../animal { Animal, Tag }
import ../renaming { Renamed, tag_now }
import ./browser_events { swallow, target_of }

pub helper following(table: data_table.table<Animal>, on.edit: List<grid.Edit<Animal>>) {
  // This is none until she first uses the grid.
  var chosen: Tag? = none

  // From when the grid takes the cursor away by itself, until she chooses again.
  var is_adrift = false

  pub live cursor = grid.cursor(
    table,
    can_edit: (_, field) => field != "records" and not @is_adrift,
    on.edit: on.edit(value),
  )

  pub live current = table.row_at(try @cursor.lines.get(try @cursor.cell?.line)?.position())?.record
  pub live left_behind = if @current?.tag == @chosen { none } else { @chosen }
  live tags = table.matching_rows().map(animal => animal.tag)

  fn choose(tag: Tag?) { (@chosen, @is_adrift) = (tag, false) }

  pub fn choose_current() { choose(@current?.tag) }

  pub fn choose_at(cell: Cell) { choose(@tags[cell.line]) }

  pub fn follow(renamed: Renamed) { @chosen = @chosen.map(tag => tag_now(renamed, tag)) }

  // The cursor has three reasons to be on another row, and these tasks rule them out in order.
  // First, a new sort, search or filter sends it to the top.
  task note_new_query {
    restart on table.shown_query

    @is_adrift = @chosen is not none
  }

  // Second, a change to the herd moves her row, or takes it away.
  task follow_her_row {
    restart on @tags

    if @is_adrift { return }
    tag = @chosen else return
    (some(line), some(cell)) = (@tags.find(tag), @cursor.cell) else {
      @is_adrift = true
      return
    }

    if line != cell.line { @cursor.go_to(Cell { ..cell, line }) }
  }

  // Any move that's left is her own.
  task note_her_move {
    restart on @current?.tag

    if @chosen is not none and not @is_adrift { @chosen = @current?.tag }
  }

  // A captured key is heard before the grid acts on it.
  pub fn listen() { document.on_keydown(event => hear_key(event), capture: true) }

  // Moving along a row doesn't choose its animal, since she may think that it's still hers.
  fn hear_key(event: KeyboardEvent) {
    if target_of(event)?.id != @cursor.id { return }
    move = cells.move_for(event.key, event.ctrl_key or event.meta_key, false)
    leaves_row = move is some(it) and it is not :back | :forward | :start | :end
    if @left_behind is none or leaves_row { choose_current() }

    // A space in what she types would tick the row.
    if @is_adrift and event.key == " " { swallow(event) }
  }
}
