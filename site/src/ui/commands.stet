// Everything that she can do to the herd book. A command that fails with a Refusal leaves it to its
// form to show. The others are for controls that have no place for one, and show it themselves.
import time { Date }
import ../animal { Animal, Tag }
import ../calvings { Calf }
import ../entries { Correction, Entry }
import ../herd_book { HerdBook }
import ../herd_file { Contents }
import ../plan { Doses, Matings }
import ../refusals { Refusal }
import ../renaming { Renamed }
import ../services { Service }
import ../shares { Percent }
import ./farm { change, today }
import ./news
import ./other_tabs { still_stands }

fn showing_refusal(command: fn() fails Refusal) {
  command() catch refusal { news.refused(refusal) }
}

pub fn set_book(next: HerdBook) { showing_refusal(() => change(it => it = next)) }

pub fn open(file: Contents) {
  showing_refusal(() => {
    before = change(it => {
      was = copy it.policy
      it = file.book(was)
      was
    })

    news.opened(file, before)
  })
}

pub fn add(typed: Animal) fails Refusal {
  day = today()
  news.entered(change(it => entries.enter(edit it, [Entry { typed }], day)))
}

pub fn correct(corrections: [Correction]) -> Renamed fails Refusal {
  (day, planned) = (today(), farm.plan.matings.size)
  outcome = change(it => entries.correct(edit it, corrections, day))
  news.entered(outcome)
  news.lost_matings(planned)
  outcome.renamed
}

pub fn remove(tags: [Tag]) fails Refusal {
  planned = farm.plan.matings.size
  change(it => it.remove(tags))
  news.lost_matings(planned)
}

pub fn set_limit(limit: Percent) { showing_refusal(() => change(it => it.policy.limit = limit)) }

pub fn allow_uncertain(is_allowed: Bool) {
  showing_refusal(() => change(it => it.policy.allows_uncertain = is_allowed))
}

pub fn set_doses(bull: Str, doses: Doses) {
  showing_refusal(() => change(it => it.set_doses(bull, doses)))
}

pub fn mate(typed_cow: Str, typed_bull: Str) fails Refusal {
  (cow, bull) = change(it => entries.mate(edit it, typed_cow, typed_bull))
  news.mated(cow, bull)
}

pub fn set_planned(cow: Str, bull: Str, is_planned: Bool) {
  showing_refusal(() => {
    if is_planned { mate(cow, bull) } else { change(it => it.cancel_mating(cow)) }
  })
}

pub fn accept_all_proposals() { accept(copy farm.proposed) }

pub fn accept_proposal(cow: Str, bull: Str) { accept(Map.of([cow], it => (it, bull))) }

fn accept(take shown: Matings) {
  if not still_stands(:proposals(shown)) { return }
  showing_refusal(() => change(it => {
    for cow, bull in shown { it.mate(cow, bull) }
  }))
}

pub fn serve_planned(asked_about: Matings, date: Date) fails Refusal {
  if not still_stands(:plan(asked_about)) { return }
  day = today()
  change(it => it.serve_planned(date, day))
  news.served_all(asked_about)
}

pub fn serve(typed_cow: Str, typed_bull: Str, date: Date, takes_dose: Bool) fails Refusal {
  day = today()
  (cow, bull) = change(it => {
    (dam, sire) = entries.identify_pair(it.pedigree, typed_cow, typed_bull)
    it.serve(dam, sire, date, takes_dose, day)
    (dam, sire)
  })

  news.served(cow, bull)
}

pub fn mark_pregnant(cow: Str) {
  if not still_stands(:services(cow, farm.services_of(cow))) { return }
  showing_refusal(() => change(it => it.mark_pregnant(cow)))
}

pub fn mark_empty(cow: Str) {
  if not still_stands(:services(cow, farm.services_of(cow))) { return }
  showing_refusal(() => change(it => it.mark_empty(cow)))
}

// `calf` is none if no calf is kept.
pub fn record_calving(cow: Str, date: Date, calf: Calf?) fails Refusal {
  day = today()
  news.calved(cow, change(it => calvings.record(edit it, cow, date, calf, day)))
}

// Here and in deleting, the book itself refuses a service that's no longer as it was shown.
pub fn reopen_service(shown: Service) {
  showing_refusal(() => {
    planned = change(it => {
      before = it.plan.matings.size
      it.reopen_service(shown)
      before
    })

    news.reopened(shown)
    news.lost_matings(planned)
  })
}

pub fn delete_service(shown: Service) {
  showing_refusal(() => {
    change(it => it.delete_service(shown))
    news.deleted(shown)
  })
}
