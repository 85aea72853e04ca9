// What the page tells her after a command. Each of these reads the book as the command left it.
import locale
import widgets/toasts
import ../calvings { Kept }
import ../entries { Outcome }
import ../herd_file { Contents }
import ../plan { Matings }
import ../proposals { Policy }
import ../refusals { Refusal }
import ../services { Service }
import ../wording { first_few }
import ./farm { distinct_name }

pub fn refused(refusal: Refusal) { toasts.show(refusal.message, kind: :error) }

// A file's news is left up long enough to be read beside a whole new herd.
const file_news_time = 20s

pub fn opened(file: Contents, before: Policy) {
  // No list of words for an unknown parent is complete, so the breeder gets to see what was added.
  if not file.added.is_empty() {
    ancestors = file.added.size.with_noun("ancestor", "ancestors")
    toasts.show(
      "Added {ancestors} with no row in the file: {first_few(file.added)}.",
      duration: file_news_time,
    )
  }

  if not file.unread.is_empty() {
    columns = file.unread.size.with_noun("column", "columns")
    warn_of_file("Left out {columns} that the page doesn't know: {locale.list(file.unread)}.")
  }

  if farm.policy.limit != before.limit {
    limits = "from {before.limit_text()}% to {farm.policy.limit_text()}%"
    warn_of_file("The file changed your inbreeding limit {limits}.")
  }

  if farm.policy.allows_uncertain != before.allows_uncertain {
    state = if farm.policy.allows_uncertain { "on" } else { "off" }
    warn_of_file("The file turned uncertain pairings {state}.")
  }
}

fn warn_of_file(text: Str) { toasts.show(text, kind: :warning, duration: file_news_time) }

pub fn entered(outcome: Outcome) {
  Outcome { added, joined, .. } = outcome
  if not joined.is_empty() {
    pairs = joined.map((was, now) => "{was} to {farm.herd.name_with_tag(now)}")
    toasts.show(
      "Joined {first_few(pairs)}, {if pairs.size > 1 { "each " } else { "" }}as one animal."
    )
  }

  if not added.is_empty() {
    toasts.show("Also added as an ancestor, with no parents on record: {locale.list(added)}.")
  }
}

pub fn lost_matings(planned_before: Int) {
  lost = planned_before - farm.plan.matings.size
  if lost > 0 {
    toasts.show(
      "That canceled {lost.with_noun("planned mating", "planned matings")}.",
      kind: :warning,
    )
  }
}

// The limit binds only proposals. The breeder may go over it herself, and is told when she does.
pub fn mated(cow: Str, bull: Str) {
  if farm.kinship.calf_of(cow, bull).is_over(farm.policy.limit) {
    toasts.show("{pairing(cow, bull)} is planned, but it's over your limit.", kind: :warning)
  }
}

fn pairing(cow: Str, bull: Str) -> Text { "{distinct_name(cow)} × {distinct_name(bull)}" }

pub fn served(cow: Str, bull: Str) {
  toasts.show("Recorded {distinct_name(cow)}'s service by {distinct_name(bull)}.", kind: :success)
  warn_of_inbreeding(Map.of([cow], it => (it, bull)))
}

pub fn served_all(matings: Matings) {
  toasts.show("Recorded {matings.size.with_noun("service", "services")}.", kind: :success)
  warn_of_inbreeding(matings)
}

fn warn_of_inbreeding(matings: Matings) {
  var over = List<Text>()
  for cow, bull in matings {
    calf = farm.kinship.calf_of(cow, bull)
    if calf.is_over(farm.policy.limit) { over.push("{pairing(cow, bull)} at {calf.text()}") }
  }

  if not over.is_empty() {
    toasts.show("Recorded, but over your limit: {first_few(over)}.", kind: :warning, duration: 10s)
  }
}

pub fn calved(cow: Str, calf: Kept?) {
  kept = calf else {
    toasts.show("Recorded {distinct_name(cow)}'s calving, with no calf kept.", kind: :success)
    return
  }

  entered(kept.outcome)
  added = "Added {distinct_name(kept.tag)}, a calf of {distinct_name(cow)}"
  if kept.sires is [sire] {
    toasts.show("{added} and {distinct_name(sire)}.", kind: :success)
    return
  }

  days = "{calvings.shortest_pregnancy_days} to {services.longest_pregnancy_days} days before"
  reason = if kept.sires.is_empty() {
    "She had no open service from {days}"
  } else {
    "{locale.list(kept.sires.map(it => distinct_name(it)))} each served her {days}"
  }

  toasts.show(
    "{added}, with its sire missing. {reason}. You can type him in under Herd.",
    kind: :warning,
    duration: 30s,
  )
}

pub fn reopened(service: Service) {
  (cow, bull) = (distinct_name(service.cow), distinct_name(service.bull))
  toasts.show("Reopened {cow}'s service by {bull}.", kind: :success)
}

pub fn deleted(service: Service) {
  (cow, bull) = (distinct_name(service.cow), distinct_name(service.bull))
  refund = if service.takes_dose { ", and gave {bull}'s dose back" } else { "" }
  toasts.show("Deleted {cow}'s service{refund}.")
}
