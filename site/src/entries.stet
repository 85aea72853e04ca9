// Turns what the breeder types into records.
import time { Date }
import unicode
import ./animal { Animal, Sex, Tag }
import ./births
import ./herd_book { HerdBook }

// A row as it was typed, whose parents may be tags or names. `was` is none for a new row.
pub data Entry { typed: Animal, was: Tag? = none }

pub type BadEntry = no_tag | shared_name(Text) | several_new_tags

// Tags are printed in groups, so "it 061 204" and "IT061204" are the same animal.
pub fn tidy_tag(typed: Str) -> Tag {
  unicode.upper(unicode.trim(typed)).replace(" ", "").replace("\u{a0}", "")
}

// Finds an animal by its tag, or else by its name.
pub fn identify(animals: [Animal], typed: Str) -> Tag? fails BadEntry {
  tag = tidy_tag(typed)
  if tag.is_empty() { return none }
  if animals.any(animal => animal.tag == tag) { return tag }
  name = unicode.name_key(typed)
  named = animals.filter(animal => unicode.name_key(animal.name) == name)
  if named.size > 1 { fail BadEntry.shared_name(named[0].name) }
  named.first()?.tag
}

// Makes all of the entries, or none. A parent who isn't in the herd is added as an ancestor, so
// that rows can be typed in any order. Returns the tags of those.
pub fn enter(edit book: HerdBook, entries: [Entry], today: Date) -> List<Tag> {
  var renamed = new_tags(entries)
  var animals = copy book.pedigree.animals
  for entry in entries {
    animal = tidied(entry.typed)
    births.check_calendar(animal, today)
    if entry.was is some(tag) and book.pedigree.place_of(tag) is some(place) {
      // A founder who's given a parent stops being one.
      has_gained_parent =
        animals[place].is_founder and (animal.sire is not none or animal.dam is not none)
      animals[place] = Animal { ..animal, is_founder: animal.is_founder and not has_gained_parent }
    } else if find_bare_row(animals, animal) is some(place) {
      renamed[animals[place].tag] = animal.tag
      animals[place] = animal
    } else {
      animals.push(animal)
    }
  }

  added = link_parents(edit animals, renamed)
  book.set_animals(animals, renamed: renamed)
  added
}

// Plans a mating between two animals that were typed by tag or by name, and returns their tags.
pub fn mate(edit book: HerdBook, typed_cow: Str, typed_bull: Str) -> ignorable (Tag, Tag) {
  cow = identify(book.pedigree.animals, typed_cow) else typed_cow.trim()
  bull = identify(book.pedigree.animals, typed_bull) else typed_bull.trim()
  book.mate(cow, bull)
  (cow, bull)
}

fn new_tags(entries: [Entry]) -> Map<Tag, Tag> {
  var renamed = Map<Tag, Tag>()
  for entry in entries {
    tag = tidy_tag(entry.typed.tag)
    if entry.was is some(was) and was != tag { renamed[was] = tag }
  }

  // Several at once means that other animals were pasted over these, and would inherit their
  // calves.
  if renamed.size > 1 { fail BadEntry.several_new_tags }
  renamed
}

fn tidied(typed: Animal) -> Animal {
  tag = tidy_tag(typed.tag)
  if words_for_unknown.has(tag) { fail BadEntry.no_tag }
  (sire, dam) = (unless_unknown(typed.sire), unless_unknown(typed.dam))
  Animal { ..typed, tag, name: unicode.trim(typed.name), sire, dam }
}

// If "?" were taken for a tag, every calf of an unknown sire would become a half sibling.
const words_for_unknown: List<Tag> = [
  "", "?", "-", "–", "—", "0", "N/A", "N.D.", "UNKNOWN", "MISSING", "IGNOTO", "IGNOTA",
  "SCONOSCIUTO", "SCONOSCIUTA",
]

fn unless_unknown(parent: Text?) -> Text? {
  if words_for_unknown.has(tidy_tag(try parent)) { none } else { parent }
}

fn bare_ancestor(tag: Str, sex: Sex) -> Animal { Animal { tag, sex, is_active: false } }

// Finds the row that was added for this animal when its tag or its name was typed as a parent. With
// a second row, a bull would seem no relation to his own daughters.
fn find_bare_row(animals: [Animal], animal: Animal) -> Size? {
  [animal.tag, tidy_tag(animal.name)]
    .filter_map(tag => animals.find(bare_ancestor(tag, animal.sex)))
    .first()
}

fn link_parents(edit animals: List<Animal>, renamed: Map<Tag, Tag>) -> List<Tag> {
  listed = animals.size
  for i in 0..listed {
    calf = copy animals[i]
    sire = link(edit animals, calf.sire, :bull, renamed)
    dam = link(edit animals, calf.dam, :cow, renamed)
    animals[i] = Animal { ..calf, sire, dam }
  }

  animals[listed..].map(animal => animal.tag)
}

fn link(edit animals: List<Animal>, parent: Text?, sex: Sex, renamed: Map<Tag, Tag>) -> Tag? {
  typed = try parent
  if renamed.get(typed) is some(tag) { return tag }
  if identify(animals, typed) is some(tag) { return tag }
  animals.push(bare_ancestor(tidy_tag(typed), sex))
  tidy_tag(typed)
}
