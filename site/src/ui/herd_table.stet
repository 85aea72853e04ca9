// The herd as a spreadsheet, in which every edit is checked before it's kept.
import icons { Icon }
import extra/data_table { FilterOption }
import extra/data_table/grid
import widgets/toasts
import ../animal { Animal, Sex }
import ../births { Doubt }
import ../pedigree { Pedigree }
import ../wording { date_text }
import ./animal_form { AnimalForm }
import ./commands
import ./farm
import ./herd_cursor
import ./navigation
import ./parts { AnimalName, Problem }

const sexes = Sex.all.map(sex => FilterOption { value: sex.name, label: sex.label })

live columns = [
  data_table.column("tag", "Tag", width: 142),
  data_table.column("name", "Name", width: 110),
  data_table.column("sex", "Sex", options: sexes, width: 70),
  data_table.column("born", "Born", width: 134),
  data_table.column("sire", "Sire", width: 164),
  data_table.column("dam", "Dam", width: 164),
  data_table.column("is_founder", "Founder", filter: true, width: 100),
  data_table.column("is_active", "Active", filter: true, width: 88),
  data_table.column("records", "Records", width: 180, has_data: false),
]

live doubts = births.doubts(farm.herd)

// A click on another screen ends an open edit, and would take its refusal out of sight.
var last_refusal: Text? = none

task report_on_leaving {
  restart on navigation.screen

  reason = @last_refusal.take() else return
  toasts.show("An edit wasn't kept. {reason}", kind: :error)
}

pub view HerdTable() {
  var problem: Text? = none
  live table = data_table.table(
    farm.herd.animals,
    animal => animal.tag,
    @columns,
    default_sort: "-born",
    is_paged: false,
    selectable: true,
  )
  live typing = herd_cursor.typing(@table, on.save: @problem = value)

  task note_refusal {
    restart on @typing.cursor.editing?.problem, @problem

    @last_refusal = @typing.cursor.editing?.problem else @problem
  }

  fn remove_ticked() {
    @problem = none
    commands.remove(@table.selected_rows().map(animal => animal.tag)) catch refusal {
      @problem = refusal.message
      return
    }

    @table.clear_selection()
  }

  <div class="stack">
    <AnimalForm/>
    <section
      class="panel book"
      class.refused={@problem is not none and @typing.cursor.news.starts_with("Changed")}
    >
      <header>
        <h2>"The herd book"</h2>
        <p class="muted census">
          {census(farm.herd.animals.size, farm.cows.size, farm.bulls.size)}
        </p>
      </header>
      <data_table.Toolbar table={@table}>
        if not @table.selected.is_empty() {
          <button class="danger" on.click={remove_ticked()}>
            "Remove {@table.selected.size.with_noun("animal", "animals")}"
          </button>
        }
      </data_table.Toolbar>
      <Problem text={@problem}/>
      <grid.Grid
        table={@table}
        cursor={@typing.cursor}
        label="Herd book"
        empty="No animals yet. Add the first one above."
        class="herd"
        on.mount={@typing.listen()}
      >
        view editor(editing) {
          <div class="editor" role="presentation" on.keydown={@typing.press_in_editor(event)}>
            <grid.Editor cursor={@typing.cursor} editing={editing}/>
          </div>
        }
        view cell(animal, field) {
          match field {
            "born" => <Born animal={animal}/>
            "sire" => <Parent calf={animal} sex={:bull}/>
            "dam" => <Parent calf={animal} sex={:cow}/>
            "is_founder" => <YesOrNo is_so={animal.is_founder}/>
            "is_active" => <YesOrNo is_so={animal.is_active}/>
            "records" => <Records animal={animal}/>
            else => "{@table.cell_text(animal, field)}"
          }
        }
      </grid.Grid>
      if @typing.left_behind is some(tag) {
        <p class="warning left-behind" role="alert">
          "The cursor is no longer on {farm.distinct_name(tag)}. To type here, click a cell, or press the up or down key."
        </p>
      }
      // A doubt's tooltip needs a pointer, so the current row's is written under the grid too.
      if @typing.current is some(animal) and @doubts.get(animal.tag) is some(doubt) {
        <p class="warning">"{animal.name_or_tag()}: {describe(doubt, farm.herd)}"</p>
      }
      <p class="muted">
        "Double-click a cell, or press Enter in it, to change it. Only active animals are in the mating grid."
      </p>
    </section>
  </div>
}

fn census(animals: Int, cows: Int, bulls: Int) -> Text {
  active = "{cows.with_noun("active cow", "active cows")}, {bulls.with_noun("active bull", "active bulls")}"
  "{active} and {(animals - cows - bulls).with_noun("ancestor", "ancestors")}"
}

view YesOrNo(is_so: Bool) {
  if is_so { "Yes" } else { <span class="muted">"No"</span> }
}

view Born(animal: Animal) {
  if animal.born is some(day) {
    {date_text(day)}
  } else {
    <span class="muted">"Unknown"</span>
  }
  if @doubts.get(animal.tag) is some(doubt) {
    <span
      class="warning doubt"
      role="img"
      aria-label={describe(doubt, farm.herd)}
      data-tip={describe(doubt, farm.herd)}
    >
      <Icon name={icons.triangle_alert}/>
    </span>
  }
}

fn describe(doubt: Doubt, herd: Pedigree) -> Text {
  reason = match doubt {
    :close_to_sibling(sibling) =>
      "The same dam had {herd.name_or_tag(sibling)} less than a pregnancy before"
    :aged_dam => "The dam was at least {births.max_dam_age_years} years old"
  }

  "{reason}. Check the date, unless it was an embryo transfer."
}

view Parent(calf: Animal, sex: Sex) {
  if calf.parent(sex) is some(tag) {
    <AnimalName tag={tag}/>
  } else if calf.is_founder {
    <span class="muted">"—"</span>
  } else {
    <span class="figure" data-verdict="uncertain">"Missing"</span>
  }
}

view Records(animal: Animal) {
  if animal.lacks_a_parent() {
    <span class="status warning">"No {animal.missing_parents()} on record"</span>
  } else if farm.kinship.is_complete(animal.tag) {
    <span class="status success">"Complete"</span>
  } else {
    <span class="status warning">"A gap further back"</span>
  }
}
