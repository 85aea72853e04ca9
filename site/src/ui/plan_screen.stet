// The season's matings: a bull for each active cow.
import fields
import extra/data_table { FilterOption }
import ../animal { Tag }
import ../births
import ../proposals
import ../services { Progress }
import ../tracing
import ../wording { first_few }
import ./animal_field { AnimalField }
import ./commands
import ./doubles_notice { describe_double }
import ./farm
import ./limit_field { LimitField }
import ./parts { AnimalName, CalfFigure, NeedsAnimals, Problem, SinglePressButton }
import ./service_dialogs
import ./service_parts { Due, UpdateMenu }
import ./stock_panel { StockPanel }
import ./typed_numbers { lets_her_accept }

// In the order that Status sorts them. The first two look as a service does on the other screens.
table Stage | label: Text               | tone: Literal {
  pregnant  | Progress.pregnant.label() | service_parts.tone(:pregnant)
  served    | Progress.served.label()   | service_parts.tone(:served)
  planned   | "Planned"                 | "primary"
  proposed  | "Proposed"                | "proposed"
  no_bull   | "No bull"                 | "warning"
  too_young | "Too young"               | "muted"
}

data PlanRow { name: Text, cow: Tag, bull: Tag?, stage: Stage }

pub PlanRow is fields.Fields

live columns = [
  data_table.column("name", "Cow"),
  data_table.column("bull", "Bull"),
  data_table.column("stage", "Status", cell_class: "wrap"),
  data_table.column("calf", "Calf's inbreeding", cell_class: "wrap", has_data: false),
  data_table.actions_column("Change", width: 160),
]

live rows = farm.cows.map(cow => row_for(cow))

fn row_for(cow: Str) -> PlanRow {
  row = PlanRow { name: farm.distinct_name(cow), cow, bull: none, stage: :no_bull }
  if farm.open_services.get(cow) is some(service) {
    stage = if farm.progress_of(cow) == :pregnant { Stage.pregnant } else { :served }
    return PlanRow { ..row, bull: service.bull, stage }
  }

  if farm.plan.matings.get(cow) is some(bull) { return PlanRow { ..row, bull, stage: :planned } }
  if farm.proposed.get(cow) is some(bull) { return PlanRow { ..row, bull, stage: :proposed } }
  if farm.grown_cows.has(cow) { row } else { PlanRow { ..row, stage: :too_young } }
}

pub view PlanScreen() {
  if farm.cows.is_empty() or (farm.bulls.is_empty() and @rows.all(row => row.bull is none)) {
    <NeedsAnimals>"A plan needs at least one active cow and one active bull."</NeedsAnimals>
  } else {
    <div class="beside">
      <Matings/>
      <div class="stack"><ProposalPanel/><StockPanel/></div>
    </div>
  }
}

view Matings() {
  live table = data_table.table(@rows, row => row.cow, @columns)

  <section class="panel">
    <header>
      <h2>"This season's matings"</h2>
      <div class="row tally">
        for stage in Stage.all {
          count = @rows.count(row => row.stage == stage)
          if count > 0 {
            <span class="badge {stage.tone}">"{stage.label}: {count}"</span>
          }
        }
      </div>
    </header>
    <MatingForm/>
    <data_table.Table table={@table} label="Matings">
      view cell(row, field) {
        match field {
          "name" => <AnimalName tag={row.cow}/>
          "bull" => if row.bull is some(bull) { <AnimalName tag={bull}/> }
          "stage" => <Status row={row}/>
          "calf" => if row.bull is some(bull) {
            <CalfFigure cow={row.cow} bull={bull}/>
          } else {
            <WhyNoBull row={row}/>
          }
          else => <RowButtons row={row}/>
        }
      }
    </data_table.Table>
    <data_table.Footer table={@table}/>
  </section>
}

view MatingForm() {
  var cow = ""
  var bull = ""
  var problem: Text? = none

  fn submit() {
    if @cow.is_blank() or @bull.is_blank() {
      @problem = "Type both a cow and a bull."
      return
    }

    commands.mate(@cow, @bull) catch refusal {
      @problem = refusal.message
      return
    }

    (@cow, @bull, @problem) = ("", "", none)
    Window.focus("cow-to-mate")
  }

  <form class="fields" aria-label="New mating" on.submit={submit()}>
    <AnimalField
      label="Cow to mate"
      id="cow-to-mate"
      text={edit @cow}
      among={farm.records(farm.cows)}
    />
    <AnimalField label="Her bull" text={edit @bull} among={farm.records(farm.bulls)}/>
    <button>"Plan mating"</button>
  </form>
  <Problem text={@problem}/>
}

view Status(row: PlanRow) {
  <span>
    <span class="badge {row.stage.tone}">{row.stage.label}</span>
    if farm.open_services.get(row.cow) is some(service) {
      " " <span class="when">"due " <Due service={service}/></span>
    }
  </span>
}

view WhyNoBull(row: PlanRow) {
  <span class="muted">
    if row.stage == :too_young {
      "She's under {births.mating_age_months} months old"
    } else {
      {describe_obstacle(row.cow)}
    }
  </span>
}

fn describe_obstacle(cow: Str) -> Text {
  obstacle = proposals.obstacle(farm.kinship, farm.policy, cow, farm.bulls)
  if obstacle != :held { return obstacle.label }
  pairs = tracing.holding(farm.kinship, cow, farm.bulls).map(it => describe_double(it))
  "{obstacle.label} while {first_few(pairs)}"
}

view RowButtons(row: PlanRow) {
  if farm.open_services.get(row.cow) is some(service) {
    <UpdateMenu service={service}/>
  } else if row.bull is some(bull) {
    if row.stage == :planned {
      <button
        class="small"
        aria-label="Record {row.name}'s service"
        on.click={service_dialogs.ask(:service(row.cow, bull))}
      >
        "Serve…"
      </button>
      " "
    }
    <RowButton row={row} bull={bull}/>
  }
}

// It's one button for both jobs, so that it keeps the focus when it's pressed. The second half of a
// double click would undo the first.
view RowButton(row: PlanRow, bull: Str) {
  live is_planned = row.stage == :planned

  fn press() {
    if @is_planned {
      commands.set_planned(row.cow, bull, false)
    } else if lets_her_accept() {
      commands.accept_proposal(row.cow, bull)
    }
  }

  <SinglePressButton
    class="small"
    class.ghost={@is_planned}
    aria-label={
      if @is_planned { "Cancel {row.name}'s mating" } else { "Accept {row.name}'s proposal" }
    }
    on.press={press()}
  >
    if @is_planned { "Cancel" } else { "Accept" }
  </SinglePressButton>
}

// The second half of a double click on Accept would accept what the first was refused.
view ProposalPanel() {
  <section class="panel" aria-label="Proposals">
    <h3>"Proposals"</h3>
    <p class="muted">
      "They serve as many of the remaining cows as your limit and doses allow, and keep inbreeding low."
    </p>
    <LimitField/>
    <label>
      <input
        type="checkbox"
        role="switch"
        checked={farm.policy.allows_uncertain}
        on.change={commands.allow_uncertain(checked)}
      />
      "Use uncertain pairings as a last resort"
    </label>
    <SinglePressButton
      class="primary"
      disabled={farm.proposed.is_empty()}
      on.press={if lets_her_accept() { commands.accept_all_proposals() }}
    >
      if farm.proposed.is_empty() {
        "Nothing to accept"
      } else {
        "Accept {farm.proposed.size.with_noun("proposal", "proposals")}"
      }
    </SinglePressButton>
  </section>
}
