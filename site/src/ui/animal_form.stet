// The row in which a new animal is typed.
import browser
import time { Date }
import widgets/toasts
import ../animal { Animal, Sex }
import ../entries
import ../refusals { Refusal }
import ./animal_field { AnimalField }
import ./commands
import ./farm
import ./parts { Problem }

data Draft {
  tag: Text = "",
  name: Text = "",
  sex: Sex = :cow,
  // This is text, since an optional date would be none both for a blank and for a bad year.
  born: Text = "",
  sire: Text = "",
  dam: Text = "",
  is_founder: Bool = false,
  is_active: Bool = true,
}

// It's kept here, so that a look at another screen doesn't lose a half-typed animal.
var draft = Draft {}

// The draft can't keep half a date, which goes with its field.
var has_left_half_a_date = false

// It isn't tied to the draft, since a tied field has half a date wiped as its form is sent.
fn date_field() -> HTMLInputElement { document.element("input#new-born") }

// The field's text is empty until it has a real day, as it is for a blank.
fn has_half_a_date() -> Bool { date_field().validity.bad_input }

fn birth_date() -> Date? fails Refusal {
  if has_half_a_date() {
    fail Refusal {
      message: "The birth date isn't a whole date. Correct it, or clear it if it's unknown.",
    }
  }

  if @draft.born.is_empty() { return none }
  Date.parse(@draft.born)
    else fail Refusal { message: "The birth date's year has to have four digits." }
}

fn add() {
  Draft { tag, name, sex, sire, dam, is_founder, is_active, .. } = copy @draft
  born = birth_date()
  commands.add(Animal { tag, name, sex, born, sire, dam, is_founder, is_active })
  toasts.show("Added {farm.herd.name_or_tag(entries.tidy_tag(tag))}.", kind: :success)
  @draft = Draft {}
  date_field().value = ""
  Window.focus("new-tag")
}

fn all_of(sex: Sex) -> List<Animal> { farm.herd.animals.filter(animal => animal.sex == sex) }

pub view AnimalForm() {
  var problem: Text? = none

  task report_lost_date {
    if replace(edit @has_left_half_a_date, false) {
      @problem = "The birth date was unfinished, and wasn't kept. Type it again."
    }
  }

  fn submit() {
    @problem = none
    add() catch refusal { @problem = refusal.message }
  }

  <form class="panel" aria-label="New animal" novalidate on.submit={submit()}>
    <div class="fields">
      <label>"Ear tag" <input id="new-tag" autocomplete="off" value={edit @draft.tag}/></label>
      <label>"Name, if any" <input autocomplete="off" value={edit @draft.name}/></label>
      <label>
        "Cow or bull"
        <select value={edit @draft.sex}>
          for sex in Sex.all { <option value={sex.name}>{sex.label}</option> }
        </select>
      </label>
      <label>
        "Birth date"
        <input
          id="new-born"
          type="date"
          on.mount={element.value = @draft.born}
          on.input={@draft.born = value}
          on.blur={@has_left_half_a_date = has_half_a_date()}
        />
      </label>
      <AnimalField label="Its sire" text={edit @draft.sire} among={all_of(:bull)}/>
      <AnimalField label="Its dam" text={edit @draft.dam} among={all_of(:cow)}/>
      <button class="primary">"Add animal"</button>
    </div>
    <div class="row">
      <label><input type="checkbox" checked={edit @draft.is_active}/>"Active for breeding"</label>
      <label><input type="checkbox" checked={edit @draft.is_founder}/>"It's a founder"</label>
      <span class="muted">
        "A founder starts a pedigree, and counts as unrelated to other founders. If you aren't sure, leave it unticked."
      </span>
    </div>
    <Problem text={@problem}/>
  </form>
}
