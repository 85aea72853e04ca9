// Says in the breeder's words why a change was refused.
import ./animal
import ./births { ImpossibleDate }
import ./calvings { BadCalving }
import ./entries { BadEntry }
import ./herd_book { HasCalf, HerdBook, NotActive }
import ./pedigree { Flaw, Pedigree }
import ./plan { Shortage }
import ./services { BadReopening, BadService }
import ./wording { date_text }

pub data Refusal { message: Text }

// A change to the book, with every way in which the rules can refuse one.
pub type Change<R> = pure fn(
  edit HerdBook,
) -> R fails BadCalving | BadEntry | BadReopening | BadService | Flaw | HasCalf | ImpossibleDate | NotActive | Shortage

// Makes a change, and turns whichever rule it breaks into a sentence.
pub fn attempt<R: Owned>(edit book: HerdBook, change: Change<R>) -> R fails Refusal {
  change(edit book) catch problem {
    herd = book.pedigree
    message = match problem {
      BadCalving(bad) => explain_calving(bad, herd)
      BadEntry(entry) => explain_entry(entry)
      BadReopening(bad) => explain_reopening(bad, herd)
      BadService(bad) => explain_service(bad, herd)
      Flaw(flaw) => explain_flaw(flaw, herd)
      ImpossibleDate(date) => explain_date(date, herd)
      Shortage(shortage) => explain_shortage(shortage, herd)
      NotActive(it) => "{herd.name_with_tag(it.tag)} isn't one of your active {it.sex.name}s."
      HasCalf(it) => "{herd.name_with_tag(it.parent)} is a parent of {herd.name_with_tag(it.calf)}, and so can't be removed. Set Active to No instead."
    }

    fail Refusal { message }
  }
}

fn explain_entry(entry: BadEntry) -> Text {
  match entry {
    :no_tag => "Every animal needs a tag."
    :row_is_gone(tag) => "Another tab has just removed {tag}, or changed its tag."
    :shared_name(name) => "More than one animal is called {name}. Type the tag instead."
    :several_new_tags => "Change one tag at a time, so that each animal keeps its own calves."
    :cant_join(row, nameless, clash) => "{row.name} ({row.tag}) and {nameless} look like one animal, but {clash.label}. If they're two, give {nameless} a name first."
  }
}

fn explain_flaw(flaw: Flaw, herd: Pedigree) -> Text {
  match flaw {
    :repeated_tag(tag) => "Two animals can't both have the tag {tag}."
    :unlisted_parent(calf, parent) =>
      "{parent}, a parent of {herd.name_with_tag(calf)}, isn't in the herd."
    :founder_with_parent(tag) =>
      "{herd.name_with_tag(tag)} has a parent on record, and so can't be a founder."
    :wrong_sex(calf, parent, needed) => "{herd.name_with_tag(parent)} has to be a {needed.name} to be the {needed.as_parent} of {herd.name_with_tag(calf)}."
    :ancestry_loop(tags) => "That would make {herd.name_with_tag(tags[0])} its own ancestor: {tags.map(tag => herd.name_or_tag(tag)).join(", calf of ")}."
  }
}

fn explain_date(problem: ImpossibleDate, herd: Pedigree) -> Text {
  match problem {
    :in_the_future(tag) => "{herd.name_with_tag(tag)} can't be born in the future."
    :too_long_ago(tag) => "{herd.name_with_tag(tag)} can't be born before {births.earliest_year}."
    :too_soon(calf, born, ancestor, ancestor_born) => {
      younger = "{herd.name_with_tag(calf)}, born {date_text(born)}"
      elder = "{herd.name_with_tag(ancestor)}, born {date_text(ancestor_born)}"
      "{younger}, can't descend from {elder}. Each generation takes at least 18 months."
    }
    :not_born_yet(calf, ancestor, ancestor_born) => {
      elder = "{herd.name_with_tag(ancestor)}, born {date_text(ancestor_born)}"
      "{herd.name_with_tag(calf)} can't descend from {elder}, and be born already. Each generation takes at least 18 months."
    }
  }
}

fn explain_shortage(shortage: Shortage, herd: Pedigree) -> Text {
  match shortage {
    :no_doses_left(bull) => "{herd.name_or_tag(bull)} has no doses left."
    :already_planned(bull, doses) => "{herd.name_or_tag(bull)} is planned for {doses.with_noun("cow", "cows")}. Cancel a mating before you lower his stock."
    :too_many_doses(bull) =>
      "{herd.name_with_tag(bull)} would have more doses than a stock can hold."
  }
}

pub const services_changed = "Another tab has changed her services. Look them over, and try again."

fn explain_service(problem: BadService, herd: Pedigree) -> Text {
  match problem {
    :pregnant(cow) => "{herd.name_with_tag(cow)} is marked Pregnant, and so can't be served."
    :no_dose(cow, bull) => "{herd.name_with_tag(bull)} has no dose for {herd.name_with_tag(cow)}, beyond any that are planned for other cows. For a natural mating or an old straw, tick “No dose”."
    :in_the_future(cow) => "{herd.name_with_tag(cow)} can't be served in the future."
    :before_birth(it, young) => "{herd.name_with_tag(it.cow)} can't be served on {date_text(it.date)}, before {herd.name_with_tag(young)} was born."
    :not_after(date, last) => {
      event = if last.progress is :calved(_) { "calving" } else { "service" }
      "{herd.name_with_tag(last.cow)} can't be served on {date_text(date)}. It has to be after her last {event}, on {date_text(last.last_event())}."
    }
    :still_open(cow) => "{herd.name_with_tag(cow)} has an open service, and so can't be planned until she calves or is marked Empty."
    :has_changed => services_changed
    :unlisted(tag) => "{tag} has a service, but isn't in the herd."
    :other_sex(tag, needed) =>
      "{herd.name_with_tag(tag)} has a service as a {needed.name}, and so has to be one."
    :born_after(tag, date) => "{herd.name_with_tag(tag)} has a service on {date_text(date)}, and so can't be born after that."
    :keeps_in_herd(tag) =>
      "{herd.name_with_tag(tag)} has a service, and so can't be removed. Set Active to No instead."
  }
}

fn explain_reopening(problem: BadReopening, herd: Pedigree) -> Text {
  match problem {
    :not_empty(cow) =>
      "{herd.name_with_tag(cow)}'s service can be reopened only if its result is Empty."
    :calved_since(it, calving) => "{herd.name_with_tag(it.cow)}'s service of {date_text(it.date)} can't be reopened, since she calved after it, on {date_text(calving)}."
  }
}

fn explain_calving(problem: BadCalving, herd: Pedigree) -> Text {
  match problem {
    :not_served(cow) => "{herd.name_with_tag(cow)} has no open service."
    :in_the_future(cow) => "{herd.name_with_tag(cow)} can't calve in the future."
    :too_early(cow, served) =>
      "{herd.name_with_tag(cow)}'s calving has to be after her service on {date_text(served)}."
    :would_be_joined(calf) => "{calf} would be joined to another row. Record it with another tag or name, and correct that under Herd."
  }
}

test "a loop is spelled out by name" {
  var book = HerdBook.empty()
  sire = animal.Animal { tag: "S", name: "Nerone", sex: :bull }
  son = animal.Animal { tag: "T", sex: :bull, sire: "S" }
  book.set_animals([sire, son])
  expect attempt(edit book, it => it.set_animals([
    animal.Animal { ..sire, sire: "T" },
    son,
  ])) fails Refusal {
    message: "That would make Nerone (S) its own ancestor: Nerone, calf of T, calf of Nerone.",
  }
}
