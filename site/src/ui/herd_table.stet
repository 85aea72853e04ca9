// The herd as a spreadsheet, in which every edit is checked before it's kept.
import icons { Icon }
import extra/data_table { FilterOption }
import extra/data_table/grid
import ../animal { Animal, Sex }
import ../births { Doubt }
import ../entries { Correction }
import ../pedigree { Pedigree }
import ../wording { date_text }
import ./animal_form { AnimalForm }
import ./commands
import ./farm
import ./herd_clicks
import ./herd_cursor
import ./herd_refusal
import ./parts { AnimalName, Problem }

const sexes = Sex.all.map(sex => FilterOption { value: sex.name, label: sex.label })

live columns = [
  data_table.column("tag", "Tag", width: 142),
  data_table.column("name", "Name", width: 110),
  data_table.column("sex", "Sex", options: sexes, width: 70),
  data_table.column("born", "Born", width: 134),
  data_table.column("sire", "Sire", width: 164),
  data_table.column("dam", "Dam", width: 164),
  data_table.column("is_founder", "Founder", filter: true, width: 100),
  data_table.column("is_active", "Active", filter: true, width: 88),
  data_table.column("records", "Records", width: 180, has_data: false),
]

live doubts = births.doubts(farm.herd)

pub view HerdTable() {
  live table = data_table.table(
    farm.herd.animals,
    animal => animal.tag,
    @columns,
    default_sort: "-born",
    is_paged: false,
    selectable: true,
  )

  // Between them, these three keep what she types with the animal whose cell she chose.
  live following = herd_cursor.following(@table, on.edit: save(value))
  live retyping =
    herd_refusal.retyping(@following.cursor, on.change_line: @following.choose_current())
  live steering = herd_clicks.steering(@following.cursor, on.press: @following.choose_at(value))

  fn listen() {
    @following.listen()
    @steering.listen()
  }

  fn save(edits: [grid.Edit<Animal>]) {
    corrections = edits.map(it => Correction { seen: it.before, typed: it.after })
    renamed = commands.correct(corrections) catch refusal {
      @retyping.note_refused(refusal)
      return
    }

    @following.follow(renamed)
    @retyping.note_kept()
  }

  fn remove_ticked() {
    commands.remove(@table.selected_rows().map(animal => animal.tag)) catch refusal {
      @retyping.note_refused(refusal)
      return
    }

    @retyping.note_kept()
    @table.clear_selection()
  }

  <div class="stack">
    <AnimalForm/>
    <section
      class="panel book"
      class.refused={@retyping.reason is not none and @following.cursor.news.starts_with("Changed")}
    >
      <header>
        <h2>"The herd book"</h2>
        <p class="muted census">
          {census(farm.herd.animals.size, farm.cows.size, farm.bulls.size)}
        </p>
      </header>
      <data_table.Toolbar table={@table}>
        if not @table.selected.is_empty() {
          <button class="danger" on.click={remove_ticked()}>
            "Remove {@table.selected.size.with_noun("animal", "animals")}"
          </button>
        }
      </data_table.Toolbar>
      <Problem text={@retyping.reason}/>
      <grid.Grid
        table={@table}
        cursor={@following.cursor}
        label="Herd book"
        empty="No animals yet. Add the first one above."
        class="herd"
        on.mount={listen()}
      >
        view editor(editing) {
          <div class="editor" role="presentation" on.keydown={@retyping.press_in_editor(event)}>
            <grid.Editor cursor={@following.cursor} editing={editing}/>
          </div>
        }
        view cell(animal, field) {
          match field {
            "born" => <Born animal={animal}/>
            "sire" => <Parent calf={animal} sex={:bull}/>
            "dam" => <Parent calf={animal} sex={:cow}/>
            "is_founder" => <YesOrNo is_so={animal.is_founder}/>
            "is_active" => <YesOrNo is_so={animal.is_active}/>
            "records" => <Records animal={animal}/>
            else => "{@table.cell_text(animal, field)}"
          }
        }
      </grid.Grid>
      if @following.left_behind is some(tag) {
        <p class="warning left-behind" role="alert">
          "The cursor is no longer on {farm.distinct_name(tag)}. To type here, click a cell, or press the up or down key."
        </p>
      }
      // A doubt's tooltip needs a pointer, so the current row's is written under the grid too.
      if @following.current is some(animal) and @doubts.get(animal.tag) is some(doubt) {
        <p class="warning">"{animal.name_or_tag()}: {describe(doubt, farm.herd)}"</p>
      }
      <p class="muted">
        "Double-click a cell, or press Enter in it, to change it. Only active animals are in the mating grid."
      </p>
    </section>
  </div>
}

fn census(animals: Int, cows: Int, bulls: Int) -> Text {
  active = "{cows.with_noun("active cow", "active cows")}, {bulls.with_noun("active bull", "active bulls")}"
  "{active} and {(animals - cows - bulls).with_noun("ancestor", "ancestors")}"
}

view YesOrNo(is_so: Bool) {
  if is_so { "Yes" } else { <span class="muted">"No"</span> }
}

view Born(animal: Animal) {
  if animal.born is some(day) {
    {date_text(day)}
  } else {
    <span class="muted">"Unknown"</span>
  }
  if @doubts.get(animal.tag) is some(doubt) {
    <span
      class="warning doubt"
      role="img"
      aria-label={describe(doubt, farm.herd)}
      data-tip={describe(doubt, farm.herd)}
    >
      <Icon name={icons.triangle_alert}/>
    </span>
  }
}

fn describe(doubt: Doubt, herd: Pedigree) -> Text {
  reason = match doubt {
    :close_to_sibling(sibling) =>
      "The same dam had {herd.name_or_tag(sibling)} less than a pregnancy before"
    :aged_dam => "The dam was at least {births.max_dam_age_years} years old"
  }

  "{reason}. Check the date, unless it was an embryo transfer."
}

view Parent(calf: Animal, sex: Sex) {
  if calf.parent(sex) is some(tag) {
    <AnimalName tag={tag}/>
  } else if calf.is_founder {
    <span class="muted">"—"</span>
  } else {
    <span class="figure" data-verdict="uncertain">"Missing"</span>
  }
}

view Records(animal: Animal) {
  if animal.lacks_a_parent() {
    <span class="status warning">"No {animal.missing_parents()} on record"</span>
  } else if farm.kinship.is_complete(animal.tag) {
    <span class="status success">"Complete"</span>
  } else {
    <span class="status warning">"A gap further back"</span>
  }
}
