// Every active cow against every active bull.
import fields
import icons { Icon }
import extra/data_table
import extra/data_table/cells
import ../animal { Tag }
import ../inbreeding { Verdict }
import ./farm
import ./parts { AnimalName, LimitField, NeedsAnimals }
import ./selection { Pairing }
import ./trace_panel { TracePanel }

const rows_in_a_page = 10

data CowRow { cow: Text, tag: Tag }
pub CowRow is fields.Fields

// A bull's column is known by his tag. Tags are in capitals, so none of them is "cow".
live columns = [data_table.column("cow", "Cow", width: 140, also_shows: ["tag"])] + farm.bulls.map(
  bull => data_table.column(bull, farm.herd.label(bull), width: 92, has_data: false)
)

live rows = farm.cows.map(tag => CowRow { cow: farm.herd.label(tag), tag })

pub view MatingGrid() {
  if selection.pairing is some(pairing) {
    <div class="beside">
      <Pairings/>
      <TracePanel cow={pairing.cow} bull={pairing.bull}/>
    </div>
  } else {
    <NeedsAnimals>"The grid needs at least one active cow and one active bull."</NeedsAnimals>
  }
}

view Pairings() {
  live table = data_table.table(@rows, row => row.tag, @columns, is_paged: false)

  // The keys move the selection as in a spreadsheet, through the rows as they're sorted and
  // searched.
  fn move_selection(key: KeyEvent) {
    move = cells.move_for(key.key, key.ctrl or key.meta, false) else return
    from = copy (selection.pairing else return)
    cows = @table.matching_rows().map(row => row.tag)
    (some(line), some(column)) = (cows.find(from.cow), farm.bulls.find(from.bull)) else return
    last = cells.Cell { line: cows.size - 1, column: farm.bulls.size - 1 }
    to = cells.Cell { line, column }.after(move, last, rows_in_a_page)
    key.prevent_default()
    selection.choose(cows[to.line], farm.bulls[to.column])
    Window.reveal_row("pairings", cows[to.line])
    Window.focus("selected-pairing")
  }

  <section class="panel">
    <header>
      <h2>"How inbred would the calf be?"</h2>
      <LimitField/>
    </header>
    <div class="row"><data_table.Search table={@table} label="Find a cow"/><Legend/></div>
    <data_table.Table
      table={@table}
      label="Mating grid"
      cards={false}
      id="pairings"
      class="pairings pin-first"
    >
      view header(index, column) {
        if index == 0 {
          <data_table.Header table={@table} index={index} column={column}/>
        } else {
          <BullHeader bull={column.field}/>
        }
      }
      view cell(row, field) {
        if field == "cow" {
          <AnimalName tag={row.tag}/>
        } else {
          <Cell cow={row.tag} bull={field} on.keydown={move_selection(event)}/>
        }
      }
    </data_table.Table>
  </section>
}

view BullHeader(bull: Str) {
  <th scope="col" class="bull">
    <div>{farm.herd.label(bull)}</div>
    <div class="tag">"{farm.plan.doses_left(bull).with_noun("dose", "doses")} left"</div>
  </th>
}

view Cell(cow: Str, bull: Str, ...button) {
  live calf = farm.kinship.calf_of(cow, bull)
  live verdict = @calf.verdict(farm.policy.limit)
  live is_planned = farm.plan.matings.get(cow) == bull
  live is_proposed = farm.proposed.get(cow) == bull
  live note = if @is_planned { ", planned" } else if @is_proposed { ", proposed" } else { "" }
  live is_selected = selection.pairing == Pairing { cow, bull }

  <button
    class="plain pairing"
    class.planned={@is_planned}
    class.proposed={@is_proposed}
    id={if @is_selected { "selected-pairing" } else { none }}
    data-verdict={@verdict}
    aria-label="{farm.herd.label(cow)} × {farm.herd.label(bull)}"
    aria-description="{@calf.text()}, {@verdict.label}{@note}"
    aria-pressed={@is_selected}
    tabindex={if @is_selected { 0 } else { -1 }}
    on.click={selection.choose(cow, bull)}
    ...
  >
    if @is_planned { <Icon name={icons.check}/> }
    {@calf.text()}
  </button>
}

view Legend() {
  <ul class="legend" aria-label="Legend">
    for verdict in [Verdict.unrelated, :within_limit, :over_limit] {
      <li class="figure" data-verdict={verdict}>{verdict.label}</li>
    }
    <li class="figure" data-verdict="uncertain">"? Uncertain"</li>
    <li class="figure planned"><Icon name={icons.check}/>" Planned"</li>
    <li class="figure proposed">"Proposed"</li>
  </ul>
}
