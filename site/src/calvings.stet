// A calving closes a cow's services, and they say who the calf's sire is, if anything does.
import time { Date }
import ./animal { Animal, Sex, Tag }
import ./entries { Entry, Outcome }
import ./herd_book { HerdBook }
import ./services { Service, longest_pregnancy_days }

pub const shortest_pregnancy_days = 290

// A calf that's kept, as it was typed.
pub data Calf { tag: Text, name: Text = "", sex: Sex }

pub type BadCalving =
  | not_served(cow: Tag)
  | in_the_future(cow: Tag)
  | too_early(cow: Tag, served: Date)
  | would_be_joined(calf: Tag)

// The calf's tag, the bulls that her services leave, and what else entering it did.
pub data Kept { tag: Tag, sires: List<Tag>, outcome: Outcome }

// The days are the README's, and are written out so that a slip in a constant is noticed.
spec fn may_be_sire(services: [Service], cow: Str, bull: Str, birth: Date) -> Bool {
  any it in services {
    it.cow == cow
      and it.bull == bull
      and it.progress is :served | :pregnant
      and 290 <= birth.day_number() - it.date.day_number() <= 330
  }
}

spec fn is_only_sire(services: [Service], cow: Str, bull: Str, birth: Date) -> Bool {
  may_be_sire(services, cow, bull, birth) and every other: Tag {
    other == bull or not may_be_sire(services, cow, other, birth)
  }
}

fn possible_sires(services: [Service], cow: Str, birth: Date) -> List<Tag> {
  claim every bull: Tag { result.has(bull) == may_be_sire(services, cow, bull, birth) }
  claim every bull: Tag {
    (result.size == 1 and result[0] == bull) == is_only_sire(services, cow, bull, birth)
  }

  var bulls = List<Tag>()
  for it in services {
    invariant bulls.size < 2 or bulls[0] != bulls[1]

    days = time.days_between(it.date, birth)
    is_in_time = shortest_pregnancy_days <= days <= longest_pregnancy_days
    if it.cow == cow and it.is_open() and is_in_time and not bulls.has(it.bull) {
      bulls.push(it.bull)
    }
  }

  bulls
}

spec fn may_calve(services: [Service], cow: Str, date: Date, today: Date) -> Bool {
  date <= today and any it in services {
    it.cow == cow and it.progress is :served | :pregnant and it.date < date
  }
}

fn check_date(services: [Service], cow: Str, date: Date, today: Date) fails BadCalving {
  claim succeeds == may_calve(services, cow, date, today)

  open = services.filter(it => it.cow == cow and it.is_open())
  first = open.map(it => it.date).min() else fail BadCalving.not_served(cow)
  if date > today { fail BadCalving.in_the_future(cow) }
  if date <= first { fail BadCalving.too_early(cow, first) }
}

// `calf` is none if no calf is kept.
pub fn record(edit book: HerdBook, cow: Str, date: Date, calf: Calf?, today: Date) -> Kept? {
  claim if fails { identical(book, old book) } else { (result is none) == (calf is none) }
  claim if succeeds { may_calve(old book.services, cow, date, today) }
  claim if calf is none and may_calve(old book.services, cow, date, today) {
    succeeds and identical(book.pedigree, old book.pedigree) and identical(book.plan, old book.plan)
  }

  // Her services from before the calving are no longer open.
  claim if succeeds {
    every it in book.services {
      if it.cow == cow and it.date < date { not it.is_open() }
    }
  }

  // With no calf, no other service is closed or changed.
  claim if succeeds and calf is none {
    every at, was in old book.services {
      if was.cow != cow or was.date >= date or not was.is_open() { book.services.get(at) == was }
    }
  }

  // The calf has a sire exactly when her services leave just one bull, and then it's that bull.
  claim if succeeds and result is some(kept) and calf is some(typed) {
    book.pedigree.find(kept.tag) is some(it)
      and (it.dam, it.born, it.sex) == (some(Tag(cow)), some(date), typed.sex)
      and it.is_active == (typed.sex == :cow)
      and every bull: Tag {
        (it.sire == bull) == is_only_sire(old book.services, cow, bull, date)
      }
  }

  check_date(book.services, cow, date, today)
  kept = if calf is some(typed) { some(add_calf(edit book, cow, date, typed, today)) } else { none }
  book.mark_calved(cow, date)
  kept
}

fn add_calf(edit book: HerdBook, cow: Str, date: Date, calf: Calf, today: Date) -> Kept {
  sires = possible_sires(book.services, cow, date)
  typed = Animal {
    tag: entries.tidy_tag(calf.tag),
    name: calf.name,
    sex: calf.sex,
    born: date,
    sire: if sires.size == 1 { sires[0] } else { none },
    dam: cow,
    is_active: calf.sex == :cow,
  }

  var next = copy book
  outcome = entries.enter(edit next, [Entry { typed }], today)

  // Joining it to another row could take its tag away, or give it that row's sire.
  entered = next.pedigree.find(typed.tag) else fail BadCalving.would_be_joined(typed.tag)
  if entered != (Animal { ..typed, name: entered.name }) {
    fail BadCalving.would_be_joined(typed.tag)
  }

  book = next
  Kept { tag: typed.tag, sires, outcome }
}
