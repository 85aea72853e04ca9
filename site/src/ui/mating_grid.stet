// Every active cow against every active bull.
import fields
import icons { Icon }
import extra/data_table
import extra/data_table/cells
import ../animal { Tag }
import ../inbreeding { Verdict }
import ./farm
import ./limit_field { LimitField }
import ./parts { AnimalName, NeedsAnimals }
import ./selection { Pairing }
import ./service_parts { ProgressBadge }
import ./trace_panel { TracePanel }

const rows_in_a_page = 10

data CowRow { cow: Text, tag: Tag }
pub CowRow is fields.Fields

// A bull's column is known by his tag. Tags are in capitals, so none of them is "cow".
live columns = [data_table.column("cow", "Cow", width: 140, also_shows: ["tag"])] + farm.bulls.map(
  bull => data_table.column(bull, farm.distinct_name(bull), width: width_for(bull), has_data: false)
)

live rows = farm.cows.map(tag => CowRow { cow: farm.herd.name_or_tag(tag), tag })

// A bull who shares his name has his tag under it.
fn heading(bull: Str) -> List<Text> {
  name = farm.herd.name_or_tag(bull)
  if farm.distinct_name(bull) == name { [name] } else { [name, bull] }
}

// A heading may have a tag, and it's the last digits that tell tags apart.
fn width_for(bull: Str) -> data_table.Width {
  (9 * (heading(bull).map(line => line.char_count()).max() else 0)).clamp(92, 160)
}

pub view MatingGrid() {
  if selection.pairing is some(pairing) {
    <div class="beside">
      <Pairings selected={pairing}/>
      <TracePanel cow={pairing.cow} bull={pairing.bull}/>
    </div>
  } else {
    <NeedsAnimals>"The grid needs at least one active cow and one active bull."</NeedsAnimals>
  }
}

view Pairings(selected: Pairing) {
  live table = data_table.table(@rows, row => row.tag, @columns, is_paged: false)
  live shown_cows = @table.matching_rows().map(row => row.tag)

  // If a search has hidden the selected cell, the Tab key stops in the first row instead.
  live tab_stop = if @shown_cows.has(selected.cow) {
    selected
  } else {
    Pairing { ..selected, cow: @shown_cows.first() else selected.cow }
  }

  // The keys move the selection as in a spreadsheet, through the rows as they're sorted and
  // searched.
  fn move_selection(key: KeyEvent) {
    move = cells.move_for(key.key, key.ctrl or key.meta, false) else return
    cows = copy @shown_cows
    (some(line), some(column)) =
      (cows.find(selected.cow), farm.bulls.find(selected.bull)) else return
    last = cells.Cell { line: cows.size - 1, column: farm.bulls.size - 1 }
    to = cells.Cell { line, column }.after(move, last, rows_in_a_page)
    key.prevent_default()
    selection.choose(cows[to.line], farm.bulls[to.column])
    Window.reveal_row("pairings", cows[to.line])
    Window.focus("selected-pairing")

    // The focus alone doesn't scroll to a cell that's under the pinned column.
    Window.scroll_into_view("selected-pairing")
  }

  <section class="panel">
    <header>
      <div>
        <h2>"How inbred would the calf be?"</h2>
        <p class="muted">"Select a cell to trace the ancestors that the pair share."</p>
      </div>
      <LimitField/>
    </header>
    <div class="row"><data_table.Search table={@table} label="Find a cow"/><Legend/></div>
    <data_table.Table
      table={@table}
      label="Mating grid"
      cards={false}
      id="pairings"
      class="pairings pin-first"
    >
      view header(index, column) {
        if index == 0 {
          <data_table.Header table={@table} index={index} column={column}/>
        } else {
          <BullHeader bull={column.field}/>
        }
      }
      view cell(row, field) {
        if field == "cow" {
          <AnimalName tag={row.tag}/>
          if farm.open_services.has(row.tag) {
            <ProgressBadge progress={farm.progress_of(row.tag)}/>
          }
        } else {
          <Cell
            cow={row.tag}
            bull={field}
            is_tab_stop={@tab_stop == Pairing { cow: row.tag, bull: field }}
            on.keydown={move_selection(event)}
          />
        }
      }
    </data_table.Table>
  </section>
}

view BullHeader(bull: Str) {
  <th scope="col" class="bull" style.width="{width_for(bull)}px">
    for i, line in heading(bull) key i { <div class.his-tag={i > 0}>{line}</div> }
    <div class="tag">"{farm.plan.doses_left(bull).with_noun("dose", "doses")} left"</div>
  </th>
}

view Cell(cow: Str, bull: Str, is_tab_stop: Bool, ...button) {
  live calf = farm.kinship.calf_of(cow, bull)
  live verdict = @calf.verdict(farm.policy.limit)
  live is_planned = farm.plan.matings.get(cow) == bull
  live is_proposed = farm.proposed.get(cow) == bull
  live service = farm.open_services.get(cow)
  live is_served = @service?.bull == bull
  live note = if @service is some(it) {
    ", {farm.progress_of(cow).label().lower_ascii()} by {farm.distinct_name(it.bull)}"
  } else if @is_planned {
    ", planned"
  } else if @is_proposed {
    ", proposed"
  } else {
    ""
  }
  live is_selected = selection.pairing == Pairing { cow, bull }

  // In a narrow window, the trace is below the grid and not beside it.
  fn show_trace() {
    selection.choose(cow, bull)
    if Window.matches_media("(max-width: 68rem)") { Window.scroll_into_view("trace") }
  }

  <button
    class="plain pairing"
    class.planned={@is_planned}
    class.proposed={@is_proposed}
    class.served={@is_served}
    id={if @is_selected { "selected-pairing" } else { none }}
    data-verdict={@verdict}
    aria-label="{farm.distinct_name(cow)} × {farm.distinct_name(bull)}"
    aria-description="{@calf.text()}, {@verdict.label}{@note}"
    aria-pressed={@is_selected}
    tabindex={if is_tab_stop { 0 } else { -1 }}
    on.focus={selection.choose(cow, bull)}
    on.click={show_trace()}
    ...
  >
    if @is_planned { <Icon name={icons.check}/> }
    if @is_served { <Icon name={icons.syringe}/> }
    {@calf.text()}
  </button>
}

view Legend() {
  <ul class="legend" aria-label="Legend">
    for verdict in [Verdict.unrelated, :within_limit, :over_limit] {
      <li class="figure" data-verdict={verdict}>{verdict.label}</li>
    }
    <li class="figure" data-verdict="uncertain">"? Uncertain"</li>
    <li class="figure served"><Icon name={icons.syringe}/>" Served"</li>
    <li class="figure planned"><Icon name={icons.check}/>" Planned"</li>
    <li class="figure proposed">"Proposed"</li>
  </ul>
}
