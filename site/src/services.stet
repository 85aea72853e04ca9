// Which bull served which cow, and what came of it.
import json { Json }
import time { Date }
import ./animal { Animal, Sex, Tag }
import ./pedigree { Pedigree }
import ./renaming { Renamed, tag_now }

const pregnancy_days = 310
pub const longest_pregnancy_days = 330

pub type Progress = served | pregnant | empty | calved(Date)

pub data Service {
  cow: Tag,
  bull: Tag,
  date: Date,
  // It's false for a natural mating or an old straw.
  takes_dose: Bool = true,
  progress: Progress = :served,
}

pub Progress is Json
pub Service is Json

pub type BadService =
  | pregnant(cow: Tag)
  | no_dose(cow: Tag, bull: Tag)
  | in_the_future(cow: Tag)
  | before_birth(service: Service, animal: Tag)
  | not_after(date: Date, earlier: Service)
  | still_open(cow: Tag)
  | unlisted(Tag)
  | other_sex(animal: Tag, needed: Sex)
  | born_after(animal: Tag, served: Date)
  | keeps_in_herd(Tag)
  | has_changed

pub type BadReopening = not_empty(cow: Tag) | calved_since(service: Service, calving: Date)

pub fn Progress.label(self) -> Text {
  match self {
    :served => "Served"
    :pregnant => "Pregnant"
    :empty => "Empty"
    :calved(_) => "Calved"
  }
}

pub fn Service.is_open(self) -> Bool { @progress is :served | :pregnant }

// It's none only at the end of the calendar.
pub fn Service.due(self) -> Date? {
  claim if result is some(day) { day.day_number() == @date.day_number() + 310 }

  @date.plus_days(pregnancy_days)
}

pub fn Service.is_overdue(self, today: Date) -> Bool {
  claim result == (today.day_number() - @date.day_number() > 330)

  time.days_between(@date, today) > longest_pregnancy_days
}

// The claims use this in place of `is_open`, so that a slip in that would be noticed.
pub spec fn is_taken(services: [Service], cow: Str) -> Bool {
  any it in services { it.cow == cow and it.progress is not (:empty | :calved(_)) }
}

pub fn has_open(services: [Service], cow: Str) -> Bool {
  claim result == is_taken(services, cow)

  services.any(it => it.is_open() and it.cow == cow)
}

// Each cow's latest open service. Of two on one day, it's the one that was recorded last.
pub fn latest_open(services: [Service]) -> Map<Tag, Service> {
  claim every cow: Tag { result.has(cow) == is_taken(services, cow) }
  claim every cow, it in result { it.cow == cow and it.is_open() and services.has(it) }
  claim every it in services {
    if it.is_open() {
      result.get(it.cow) is some(latest) and it.date <= latest.date
    }
  }

  var latest = Map<Tag, Service>()
  for it in services {
    if not it.is_open() { continue }
    if latest.get(it.cow) is some(other) and other.date > it.date { continue }
    latest[it.cow] = it
  }

  latest
}

// Its cow and its bull are listed as such, and neither was born after it.
pub spec fn Service.fits(self, herd: [Animal]) -> Bool {
  was_there(herd, @cow, :cow, @date) and was_there(herd, @bull, :bull, @date)
}

spec fn was_there(herd: [Animal], tag: Str, sex: Sex, day: Date) -> Bool {
  any it in herd {
    it.tag == tag and it.sex == sex and not (it.born is some(born) and born > day)
  }
}

pub fn check_all_fit(services: [Service], herd: Pedigree) fails BadService {
  claim succeeds == every it in services { it.fits(herd.animals) }

  for it in services {
    check_was_there(herd, it.cow, :cow, it.date)
    check_was_there(herd, it.bull, :bull, it.date)
  }
}

fn check_was_there(herd: Pedigree, tag: Str, sex: Sex, day: Date) fails BadService {
  claim succeeds == was_there(herd.animals, tag, sex, day)

  animal = herd.find(tag) else fail BadService.unlisted(tag)
  if animal.sex != sex { fail BadService.other_sex(tag, sex) }
  if animal.born is some(born) and born > day { fail BadService.born_after(tag, day) }
}

// Whether a new service may follow the cow's others.
pub spec fn Service.may_follow(self, services: [Service]) -> Bool {
  every it in services {
    if it.cow == @cow {
      it.progress != :pregnant
        and it.date < @date
        and not (it.progress is :calved(calving) and calving >= @date)
    }
  }
}

pub fn Service.check_new(self, services: [Service], herd: Pedigree, today: Date) fails BadService {
  claim succeeds
    == (@date <= today and @may_follow(services) and every it in herd.animals {
      if it.tag == @cow or it.tag == @bull { not (it.born is some(born) and born > @date) }
    })

  hers = services.filter(it => it.cow == @cow)
  if hers.any(it => it.progress == :pregnant) { fail BadService.pregnant(@cow) }
  if @date > today { fail BadService.in_the_future(@cow) }
  for tag in [@cow, @bull] {
    if herd.find(tag)?.born is some(born) and born > @date {
      fail BadService.before_birth(self, tag)
    }
  }

  if hers.max_by(it => it.last_event().day_number()) is some(last) and last.last_event() >= @date {
    fail BadService.not_after(@date, last)
  }
}

pub fn Service.check_may_reopen(self, services: [Service]) fails BadReopening {
  // The date that she's told is that of the cow's first calving after it.
  claim if fails :calved_since(_, day) {
    @precedes_calving(services, day) and every other: Date {
      if @precedes_calving(services, other) { day <= other }
    }
  }

  if @progress != :empty { fail BadReopening.not_empty(@cow) }
  calvings = services.filter_map(it => {
    if it.cow == @cow and it.progress is :calved(day) and day > @date { some(day) } else { none }
  })

  if calvings.min() is some(first) { fail BadReopening.calved_since(self, first) }
}

spec fn Service.precedes_calving(self, services: [Service], day: Date) -> Bool {
  @date < day and any it in services { it.cow == @cow and it.progress == :calved(day) }
}

// The day of its calving, or else its own.
pub fn Service.last_event(self) -> Date {
  if @progress is :calved(calving) and calving > @date { calving } else { @date }
}

pub fn Service.retagged(self, renamed: Renamed) -> Service {
  Service { ..self, cow: tag_now(renamed, @cow), bull: tag_now(renamed, @bull) }
}
