// The limit and each bull's doses are typed in place, with no button of their own. This keeps what
// she has typed until it's used or refused, and Accept asks here before it goes ahead. What only
// one kind of field does is with its view, in limit_field.stet or doses_field.stet.
import widgets/toasts
import ../animal { Tag }
import ../plan
import ../shares
import ./commands
import ./farm

pub type Kind = limit | doses
pub type Field = limit | doses(bull: Tag)

table kind_of(field: Field) -> Kind {
  :limit    => :limit
  :doses(_) => :doses
}

data Typed { field: Field, text: Text }

// Of each kind, only the field that she last typed in can have text waiting.
var waiting = Map<Kind, Typed>()

// Pressing Accept takes the focus from a field before it clicks, too soon for a refusal to be read.
var refused_on_leaving = Set<Field>()

pub fn text_in(field: Field) -> Text? {
  typed = try @waiting.get(kind_of(field))
  if typed.field == field { typed.text } else { none }
}

pub fn note(field: Field, text: Str) {
  @waiting[kind_of(field)] = Typed { field, text }
  @refused_on_leaving.swap_remove(field)
}

pub fn leave(field: Field) {
  if not settle(kind_of(field)) { @refused_on_leaving.add(field) }
}

// Uses what's been typed, or says why it can't and returns false.
pub fn settle(kind: Kind) -> Bool {
  Typed { field, text } = @waiting.swap_remove(kind) else return true
  match field {
    :limit => use_limit(text)
    :doses(bull) => use_doses(bull, text)
  }
}

fn use_limit(text: Str) -> Bool {
  limit = shares.read_percent(text) else {
    still = "Your limit of {farm.policy.limit_text()}% still applies."
    refuse("A limit is {shares.percent_form}. {still}")
    return false
  }

  commands.set_limit(limit)
  true
}

fn use_doses(bull: Str, text: Str) -> Bool {
  doses = plan.read_doses(text) else {
    still = "{farm.distinct_name(bull)} still has {farm.plan.doses(bull).with_commas()}."
    refuse("Doses are {plan.doses_form}. {still}")
    return false
  }

  // The book takes any limit, but refuses fewer doses than are planned.
  commands.set_doses(bull, doses)
  farm.plan.doses(bull) == doses
}

fn refuse(reason: Str) { toasts.show(reason, kind: :error, duration: 10s) }

// The page calls this as any press of the pointer begins, and after any click. By then, she's had
// the chance to read an earlier refusal.
pub fn move_on() { @refused_on_leaving.clear() }

// On some phones a tap leaves the focus in a field, so its text may not be settled yet.
pub fn lets_her_accept() -> Bool {
  claim if result { settle(:limit) returned true }
  claim if result { settle(:doses) returned true }

  is_clear(:limit) and is_clear(:doses)
}

fn is_clear(kind: Kind) -> Bool {
  if settle(kind) and not @refused_on_leaving.any(field => kind_of(field) == kind) { return true }
  toasts.show("Nothing was accepted. Check the {kind.name}, and accept again.", kind: :warning)
  false
}
