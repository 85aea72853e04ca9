// Turns what the breeder types into records.
import time { Date }
import unicode
import ./animal { Animal, Sex, Tag }
import ./births
import ./doubles { Clash }
import ./herd_book { HerdBook }
import ./pedigree { Pedigree }
import ./renaming { Renamed, tag_now }
import ./unknowns

// A row as it was typed, whose parents may be tags or names. `was` is none for a new row.
pub data Entry { typed: Animal, was: Tag? = none }

// A row as it was when its cell was opened, and as it was left.
pub data Correction { seen: Animal, typed: Animal }

pub type BadEntry =
  | no_tag
  | row_is_gone(Tag)
  | shared_name(Text)
  | several_new_tags
  | cant_join(named: Animal, nameless: Tag, clash: Clash)

// What else an entry did.
pub data Outcome {
  // The parents that were added as ancestors.
  added: List<Tag>,
  // Every tag that changed, whether it was corrected or its row was joined to another.
  renamed: Renamed,
  // Just those that changed by a join, which she's told about.
  joined: Renamed,
}

// Tags are printed in groups, so "it 061 204" and "IT061204" are the same animal.
pub fn tidy_tag(typed: Str) -> Tag {
  unicode.upper(unicode.trim(typed)).replace(" ", "").replace("\u{a0}", "")
}

// Finds an animal by its tag, or else by its name.
pub fn identify(animals: [Animal], typed: Str) -> Tag? fails BadEntry {
  tag = tidy_tag(typed)
  if tag.is_empty() { return none }
  if animals.any(animal => animal.tag == tag) { return tag }
  (name, key) = (unicode.name_key(typed), doubles.spelling_key(typed))
  var named = animals.filter(animal => unicode.name_key(animal.name) == name)

  // Spaces count only to tell two names apart.
  if named.is_empty() {
    named = animals.filter(animal => doubles.spelling_key(animal.name) == key)
  }

  if named.size > 1 { fail BadEntry.shared_name(named[0].name) }
  named.first()?.tag
}

// Makes all of the entries, or none. A parent who isn't in the herd is added as an ancestor, so
// that rows can be typed in any order, and is joined to the animal that's later given its name.
pub fn enter(edit book: HerdBook, entries: [Entry], today: Date) -> Outcome {
  claim if fails { identical(book, old book) }
  claim book.policy == old book.policy
  claim if any it in entries { births.is_off_the_calendar(it.typed, today) } { fails }
  claim if succeeds and births.can_all_be_born_by(old book.pedigree, today) {
    births.can_all_be_born_by(book.pedigree, today)
  }

  corrected = corrected_tags(entries)
  var animals = rows_after(book.pedigree, entries, today)
  added = link_parents(edit animals, corrected)
  (before, after) = (book.pedigree.animals, animals)
  new_doubles = doubles.find(animals).filter(it => {
    is_newly_named(before, after, it.named) or is_newly_named(before, after, it.nameless)
  })

  joined = doubles.join(edit animals, new_doubles)
  renamed = renaming.chain(corrected, joined)
  replace_herd(edit book, animals, renamed, today)
  Outcome { added, renamed, joined }
}

// Another tab may have changed these rows since they were seen, so only what was typed is entered.
pub fn correct(edit book: HerdBook, corrections: [Correction], today: Date) -> Outcome {
  claim if fails { identical(book, old book) }
  claim book.policy == old book.policy
  claim if succeeds and births.can_all_be_born_by(old book.pedigree, today) {
    births.can_all_be_born_by(book.pedigree, today)
  }

  claim every it in corrections {
    if it.typed.born != it.seen.born and births.is_off_the_calendar(it.typed, today) { fails }
  }

  rows = corrections.map(it => it.entry(book.pedigree))
  enter(edit book, rows, today)
}

fn Correction.entry(self, herd: Pedigree) -> Entry {
  now = herd.find(@seen.tag) else fail BadEntry.row_is_gone(@seen.tag)
  typed = Animal {
    tag: @typed.tag,
    name: newest(@seen.name, @typed.name, now.name),
    sex: newest(@seen.sex, @typed.sex, now.sex),
    born: newest(@seen.born, @typed.born, now.born),
    sire: newest(@seen.sire, @typed.sire, now.sire),
    dam: newest(@seen.dam, @typed.dam, now.dam),
    is_founder: newest(@seen.is_founder, @typed.is_founder, now.is_founder),
    is_active: newest(@seen.is_active, @typed.is_active, now.is_active),
  }

  Entry { typed, was: now.tag }
}

fn newest<T: Equal + Copy + Owned>(seen: T, typed: T, now: T) -> T {
  if typed == seen { now } else { typed }
}

// Enters a file's rows, and returns the parents that were added. It joins no rows, since a backup
// has to give back the herd that it was made from, even one that has a double.
pub fn enter_as_listed(edit book: HerdBook, listed: [Animal], today: Date) -> List<Tag> {
  claim if any it in listed { births.is_off_the_calendar(it, today) } { fails }
  claim if succeeds and births.can_all_be_born_by(old book.pedigree, today) {
    births.can_all_be_born_by(book.pedigree, today)
  }

  var animals = rows_after(book.pedigree, listed.map(typed => Entry { typed }), today)
  added = link_parents(edit animals, Map())
  replace_herd(edit book, animals, Map(), today)
  added
}

// A saved herd may have calves that can't be born yet, and has to be correctable a row at a time.
fn replace_herd(edit book: HerdBook, animals: [Animal], renamed: Renamed, today: Date) {
  var next = copy book
  next.set_animals(animals, renamed: renamed)
  if births.find_unborn(next.pedigree, today) is some(problem)
      and births.find_unborn(book.pedigree, today) is none {
    fail problem
  }

  book = next
}

// Plans a mating between two animals that were typed by tag or by name, and returns their tags.
pub fn mate(edit book: HerdBook, typed_cow: Str, typed_bull: Str) -> ignorable (Tag, Tag) {
  (cow, bull) = identify_pair(book.pedigree, typed_cow, typed_bull)
  book.mate(cow, bull)
  (cow, bull)
}

// One that isn't in the herd is left as it was typed, for the refusal to name.
pub fn identify_pair(herd: Pedigree, typed_cow: Str, typed_bull: Str) -> (Tag, Tag) {
  cow = identify(herd.animals, typed_cow) else typed_cow.trim()
  bull = identify(herd.animals, typed_bull) else typed_bull.trim()
  (cow, bull)
}

fn corrected_tags(entries: [Entry]) -> Renamed {
  var renamed = Renamed()
  for entry in entries {
    tag = tidy_tag(entry.typed.tag)
    if entry.was is some(was) and was != tag { renamed[was] = tag }
  }

  // Several at once means that other animals were pasted over these, and would inherit their
  // calves.
  if renamed.size > 1 { fail BadEntry.several_new_tags }
  renamed
}

// The herd's rows keep their places, and new ones come after them. Parents are still as typed.
fn rows_after(herd: Pedigree, entries: [Entry], today: Date) -> List<Animal> {
  claim if any it in entries { births.is_off_the_calendar(it.typed, today) } { fails }

  var animals = copy herd.animals
  listed = Set.of(herd.animals.map(it => it.tag) + entries.map(it => tidy_tag(it.typed.tag)))
  for entry in entries {
    animal = tidied(entry.typed, listed)
    births.check_calendar(animal, today)
    if entry.was is some(tag) and herd.place_of(tag) is some(place) {
      // A founder who's given a parent stops being one.
      has_gained_parent =
        animals[place].is_founder and (animal.sire is not none or animal.dam is not none)
      animals[place] = Animal { ..animal, is_founder: animal.is_founder and not has_gained_parent }
    } else if animals.find(bare_ancestor(animal.tag, animal.sex)) is some(place) {
      animals[place] = animal
    } else {
      animals.push(animal)
    }
  }

  animals
}

// A double that the herd already had doesn't stand in the way of other edits to its rows.
fn is_newly_named(before: [Animal], after: [Animal], place: Size) -> Bool {
  was = before.get(place) else return true
  now = after[place]
  was.name != now.name or was.name_or_tag() != now.name_or_tag() or was.sex != now.sex
}

fn tidied(typed: Animal, listed: Set<Tag>) -> Animal {
  tag = tidy_tag(typed.tag)
  if unknowns.is_no_tag(tag) { fail BadEntry.no_tag }
  (sire, dam) = (unless_unknown(typed.sire, listed), unless_unknown(typed.dam, listed))
  Animal { ..typed, tag, name: unicode.trim(typed.name), sire, dam }
}

// An animal that really has the tag ND can still be a parent.
fn unless_unknown(parent: Text?, listed: Set<Tag>) -> Text? {
  tag = tidy_tag(try parent)
  if unknowns.is_no_parent(tag) and not listed.has(tag) { none } else { parent }
}

fn bare_ancestor(tag: Str, sex: Sex) -> Animal { Animal { tag, sex, is_active: false } }

fn link_parents(edit animals: List<Animal>, renamed: Renamed) -> List<Tag> {
  listed = animals.size

  // A file can have a thousand parents that aren't listed, and this saves a search for each.
  names = Set.of(animals.map(animal => doubles.spelling_key(animal.name)))
  for i in 0..listed {
    calf = copy animals[i]
    sire = link(edit animals, calf.sire, :bull, renamed, names)
    dam = link(edit animals, calf.dam, :cow, renamed, names)
    animals[i] = Animal { ..calf, sire, dam }
  }

  animals[listed..].map(animal => animal.tag)
}

fn link(
  edit animals: List<Animal>,
  parent: Text?,
  sex: Sex,
  renamed: Renamed,
  names: Set<Text>,
) -> Tag? {
  typed = try parent
  tag = tidy_tag(typed)
  if renamed.has(tag) { return tag_now(renamed, tag) }
  if animals.any(animal => animal.tag == tag) { return tag }
  if names.has(doubles.spelling_key(typed)) { return identify(animals, typed) }
  animals.push(bare_ancestor(tag, sex))
  tag
}
