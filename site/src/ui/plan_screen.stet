// The season's matings: a bull for each active cow.
import fields
import extra/data_table { FilterOption }
import ../animal { Animal, Tag }
import ./animal_field { AnimalField }
import ./farm
import ./navigation
import ./parts { AnimalName, NeedsAnimals, Problem }
import ./selection
import ./stock_panel { StockPanel }

table Stage | label: Str | tone: Literal {
  planned   | "Planned"  | "primary"
  open      | "No bull"  | "warning"
}

data PlanRow { name: Text, cow: Tag, bull: Tag?, stage: Stage }

pub PlanRow is fields.Fields

live columns = [
  data_table.column("name", "Cow"),
  data_table.column("bull", "Bull"),
  data_table.column("stage", "Status"),
  data_table.column("calf", "Calf's inbreeding", cell_class: "wrap", has_data: false),
  data_table.actions_column("Change", width: 96),
]

live rows = farm.cows.map(cow => {
  bull = farm.plan.matings.get(cow)
  PlanRow {
    name: farm.herd.label(cow),
    cow,
    bull,
    stage: if bull is none { :open } else { :planned },
  }
})

pub view PlanScreen() {
  if farm.cows.is_empty() or farm.bulls.is_empty() {
    <NeedsAnimals>"A plan needs at least one active cow and one active bull."</NeedsAnimals>
  } else {
    <div class="beside">
      <Matings/>
      <div class="stack side"><StockPanel/></div>
    </div>
  }
}

view Matings() {
  live table = data_table.table(@rows, row => row.cow, @columns)

  <section class="panel">
    <header>
      <h2>"This season's matings"</h2>
      <div class="row tally">
        for stage in Stage.all {
          count = @rows.count(row => row.stage == stage)
          if count > 0 {
            <span class="badge {stage.tone}">"{stage.label}: {count}"</span>
          }
        }
      </div>
    </header>
    <MatingForm/>
    <data_table.Table table={@table} label="Matings">
      view cell(row, field) {
        match field {
          "name" => <AnimalName tag={row.cow}/>
          "bull" => if row.bull is some(bull) { <AnimalName tag={bull}/> }
          "stage" => <span class="badge {row.stage.tone}">{row.stage.label}</span>
          "calf" => if row.bull is some(bull) { <Calf cow={row.cow} bull={bull}/> }
          else => <RowButton row={row}/>
        }
      }
    </data_table.Table>
    <data_table.Footer table={@table}/>
  </section>
}

view MatingForm() {
  var cow = ""
  var bull = ""
  var problem: Text? = none

  fn submit() {
    if @cow.is_blank() or @bull.is_blank() {
      @problem = "Type both a cow and a bull."
      return
    }

    farm.mate(@cow, @bull) catch refusal {
      @problem = refusal.message
      return
    }

    (@cow, @bull, @problem) = ("", "", none)
    Window.focus("cow-to-mate")
  }

  <form class="fields" aria-label="New mating" on.submit={submit()}>
    <AnimalField label="Cow to mate" id="cow-to-mate" text={edit @cow} among={records(farm.cows)}/>
    <AnimalField label="Her bull" text={edit @bull} among={records(farm.bulls)}/>
    <button>"Plan mating"</button>
  </form>
  <Problem text={@problem}/>
}

fn records(tags: [Tag]) -> List<Animal> { tags.filter_map(tag => farm.herd.find(tag)) }

view Calf(cow: Str, bull: Str) {
  live calf = farm.kinship.calf_of(cow, bull)
  live verdict = @calf.verdict(farm.policy.limit)

  fn show_trace() {
    selection.choose(cow, bull)
    navigation.go_to(:grid)
  }

  <span>
    <button
      class="plain figure"
      data-verdict={@verdict}
      data-tip="Trace their ancestors"
      on.click={show_trace()}
    >
      {@calf.text()}
    </button>
    " " <span class="tag">{@verdict.label}</span>
  </span>
}

view RowButton(row: PlanRow) {
  if row.stage == :planned {
    <button
      class="ghost small"
      aria-label="Cancel {row.name}'s mating"
      on.click={farm.cancel_mating(row.cow)}
    >
      "Cancel"
    </button>
  }
}
