// The row in which a new animal is typed.
import time { Date }
import widgets/toasts
import ../animal { Animal, Sex }
import ../entries
import ./animal_field { AnimalField }
import ./farm
import ./parts { Problem }

data Draft {
  tag: Text = "",
  name: Text = "",
  sex: Sex = :cow,
  born: Date? = none,
  sire: Text = "",
  dam: Text = "",
  is_founder: Bool = false,
  is_active: Bool = true,
}

// It's kept here, so that a look at another screen doesn't lose a half-typed animal.
var draft = Draft {}

fn add() {
  Draft { tag, name, sex, born, sire, dam, is_founder, is_active } = copy @draft
  farm.add(Animal { tag, name, sex, born, sire, dam, is_founder, is_active })
  toasts.show("Added {farm.herd.label(entries.tidy_tag(tag))}.", kind: :success)
  @draft = Draft {}
  Window.focus("new-tag")
}

fn all_of(sex: Sex) -> List<Animal> { farm.herd.animals.filter(animal => animal.sex == sex) }

pub view AnimalForm() {
  var problem: Text? = none

  fn submit() {
    @problem = none
    add() catch refusal { @problem = refusal.message }
  }

  <form class="panel" aria-label="New animal" on.submit={submit()}>
    <div class="fields">
      <label>"Ear tag" <input id="new-tag" autocomplete="off" value={edit @draft.tag}/></label>
      <label>"Name, if any" <input autocomplete="off" value={edit @draft.name}/></label>
      <label>
        "Cow or bull"
        <select value={edit @draft.sex}>
          for sex in Sex.all { <option value={sex.name}>{sex.label}</option> }
        </select>
      </label>
      <label>"Birth date" <input type="date" value={edit @draft.born}/></label>
      <AnimalField label="Its sire" text={edit @draft.sire} among={all_of(:bull)}/>
      <AnimalField label="Its dam" text={edit @draft.dam} among={all_of(:cow)}/>
      <button class="primary">"Add animal"</button>
    </div>
    <div class="row">
      <label><input type="checkbox" checked={edit @draft.is_active}/>"Active for breeding"</label>
      <label><input type="checkbox" checked={edit @draft.is_founder}/>"It's a founder"</label>
      <span class="muted">
        "A founder starts a pedigree, and counts as unrelated to other founders. If you aren't sure, leave it unticked."
      </span>
    </div>
    <Problem text={@problem}/>
  </form>
}
