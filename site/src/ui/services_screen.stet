// Every service, and what came of it.
import fields
import time { Date }
import extra/data_table
import ../animal { Tag }
import ../services { Service }
import ../wording { date_text }
import ./commands
import ./farm
import ./parts { AnimalName, CalfFigure, SinglePressButton }
import ./service_form { ServiceForm }
import ./service_parts { Due, ProgressBadge, UpdateMenu }

// `place` is where the service is in the book.
data ServiceRow {
  place: Size,
  name: Text,
  cow: Tag,
  bull: Text,
  date: Date,
  result: Text,
  due: Date?,
}

pub ServiceRow is fields.Fields

live columns = [
  data_table.column("name", "Cow", also_shows: ["cow"]),
  data_table.column("bull", "Bull", searchable: false),
  data_table.column("date", "Date", searchable: false),
  data_table.column("calf", "Calf's inbreeding", cell_class: "wrap", has_data: false),
  data_table.column("result", "Result", searchable: false),
  data_table.column("due", "Due", searchable: false),
  data_table.actions_column("Change", width: 190),
]

// Of those on one day, the last to be recorded comes first.
live rows = List.filled_by(farm.book.services.size, place => row_for(place)).reversed()

fn row_for(place: Size) -> ServiceRow {
  it = farm.book.services[place]
  ServiceRow {
    place,
    name: farm.herd.name_or_tag(it.cow),
    cow: it.cow,
    bull: farm.herd.name_or_tag(it.bull),
    date: it.date,
    result: it.progress.label(),
    due: if it.is_open() { it.due() } else { none },
  }
}

pub view ServicesScreen() {
  live table = data_table.table(@rows, row => "{row.place}", @columns, default_sort: "-date")

  <div class="stack">
    <div class="panel"><ServiceForm id="cow-served" on.done={Window.focus("cow-served")}/></div>
    <section class="panel">
      <header>
        <h2>"Services"</h2>
        <data_table.Search table={@table} label="Find a cow"/>
      </header>
      <data_table.Table
        table={@table}
        label="Services"
        empty="No services yet. Record the first one above."
      >
        view cell(row, field) {
          if farm.book.services.get(row.place) is some(service) {
            <Cell service={service} field={field}/>
          }
        }
      </data_table.Table>
      <data_table.Footer table={@table}/>
    </section>
  </div>
}

view Cell(service: Service, field: Str) {
  match field {
    "name" => <AnimalName tag={service.cow}/>
    "bull" => {
      <AnimalName tag={service.bull}/>
      if not service.takes_dose { " " <span class="tag">"(no dose)"</span> }
    }
    "date" => "{date_text(service.date)}"
    "calf" => <CalfFigure cow={service.cow} bull={service.bull}/>
    "result" => {
      <ProgressBadge progress={service.progress}/>
      if service.progress is :calved(day) { " {date_text(day)}" }
    }
    "due" => if service.is_open() { <Due service={service}/> }
    else => <Buttons service={service}/>
  }
}

// The second half of a double click would act on the service that had moved into this row.
view Buttons(service: Service) {
  live which = "{farm.distinct_name(service.cow)}'s service of {date_text(service.date)}"

  if farm.open_services.get(service.cow) == service { <UpdateMenu service={service}/> " " }
  if service.progress == :empty {
    <SinglePressButton
      class="small"
      aria-label="Reopen {@which}"
      on.press={commands.reopen_service(service)}
    >
      "Reopen"
    </SinglePressButton>
    " "
  }
  <SinglePressButton
    class="small ghost"
    aria-label="Delete {@which}"
    on.press={commands.delete_service(service)}
  >
    "Delete"
  </SinglePressButton>
}
