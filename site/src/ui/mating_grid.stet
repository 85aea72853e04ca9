// Every active cow against every active bull.
import fields
import extra/data_table
import ../animal { Tag }
import ../inbreeding { Verdict }
import ./farm
import ./parts { AnimalName, LimitField }

data CowRow { cow: Text, tag: Tag }
pub CowRow is fields.Fields

// A bull's column is known by his tag. Tags are in capitals, so none of them is "cow".
live columns = [data_table.column("cow", "Cow", width: 140, also_shows: ["tag"])] + farm.bulls.map(
  bull => data_table.column(bull, farm.herd.label(bull), width: 92, has_data: false)
)

live rows = farm.cows.map(tag => CowRow { cow: farm.herd.label(tag), tag })

pub view MatingGrid() {
  live table = data_table.table(@rows, row => row.tag, @columns, is_paged: false)

  <section class="panel">
    <header>
      <h2>"How inbred would the calf be?"</h2>
      <LimitField/>
    </header>
    <div class="row"><data_table.Search table={@table} label="Find a cow"/><Legend/></div>
    <data_table.Table table={@table} label="Mating grid" cards={false} class="pairings pin-first">
      view header(index, column) {
        if index == 0 {
          <data_table.Header table={@table} index={index} column={column}/>
        } else {
          <BullHeader bull={column.field}/>
        }
      }
      view cell(row, field) {
        if field == "cow" {
          <AnimalName tag={row.tag}/>
        } else {
          <Cell cow={row.tag} bull={field}/>
        }
      }
    </data_table.Table>
  </section>
}

view BullHeader(bull: Str) {
  <th scope="col" class="bull">
    <div>{farm.herd.label(bull)}</div>
    <div class="tag">"{farm.plan.doses_left(bull).with_noun("dose", "doses")} left"</div>
  </th>
}

view Cell(cow: Str, bull: Str) {
  live calf = farm.kinship.calf_of(cow, bull)
  live verdict = @calf.verdict(farm.policy.limit)

  <div class="pairing" data-verdict={@verdict}>{@calf.text()}</div>
}

view Legend() {
  <ul class="legend" aria-label="Legend">
    for verdict in [Verdict.unrelated, :within_limit, :over_limit] {
      <li class="figure" data-verdict={verdict}>{verdict.label}</li>
    }
    <li class="figure" data-verdict="uncertain">"? Uncertain"</li>
  </ul>
}
