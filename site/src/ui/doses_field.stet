// The field for a bull's doses, which Accept has to ask before it goes ahead, as it does the
// limit's.
import widgets/toasts
import ../animal { Tag }
import ../plan { doses_used, read_doses }
import ./farm

data Typed { bull: Tag, text: Text }

// What's been typed, until it's used or refused.
var typed: Typed? = none

// Pressing Accept takes the focus from a field before it clicks, too soon for a refusal to be read.
var refused_on_leaving = Set<Tag>()

pub view DosesField(bull: Str) {
  live text = if @typed is some(it) and it.bull == bull {
    it.text
  } else {
    "{farm.plan.doses(bull)}"
  }

  fn note(text: Str) {
    @typed = Typed { bull, text }
    @refused_on_leaving.swap_remove(bull)
  }

  // The field's arrows take effect at once. A refusal has to wait for the blur, since a change
  // comes before the press that calls `move_on`.
  fn settle_if_usable() {
    doses = read_doses(@text) else return
    if doses >= doses_used(farm.plan.matings, bull) { _ = settle() }
  }

  <input
    type="number"
    min="0"
    aria-label="Doses of {farm.label(bull)}"
    value={@text}
    on.input={note(value)}
    on.change={settle_if_usable()}
    on.keydown.enter={_ = settle()}
    on.blur={if not settle() { @refused_on_leaving.add(bull) }}
  />
}

// Uses what's been typed, or says why it can't and returns false.
fn settle() -> Bool {
  Typed { bull, text } = @typed.take() else return true
  doses = read_doses(text) else {
    still = "{farm.label(bull)} still has {farm.plan.doses(bull).with_commas()}."
    toasts.show("Doses are {plan.doses_form}. {still}", kind: :error, duration: 10s)
    return false
  }

  farm.set_doses(bull, doses)
  farm.plan.doses(bull) == doses
}

// The page calls this whenever it calls the limit's `move_on`.
pub fn move_on() { @refused_on_leaving.clear() }

pub fn lets_her_accept() -> Bool {
  claim if result { settle() returned true }

  if settle() and @refused_on_leaving.is_empty() { return true }
  toasts.show("Nothing was accepted. Check the doses, and accept again.", kind: :warning)
  false
}
