// The field for a bull's doses, which Accept has to ask before it goes ahead, as it does the
// limit's.
import browser
import widgets/toasts
import ../animal { Tag }
import ../plan { Doses, doses_used, read_doses }
import ./commands
import ./farm
import ./navigation

data Typed { bull: Tag, text: Text }

// What's been typed, until it's used or refused.
var typed: Typed? = none

// Pressing Accept takes the focus from a field before it clicks, too soon for a refusal to be read.
var refused_on_leaving = Set<Tag>()

// On some phones a tap leaves the focus in the field, and one that's removed gets no blur.
task settle_on_leaving {
  restart on navigation.screen

  _ = settle()
}

pub view DosesField(bull: Str) {
  live text = if @typed is some(it) and it.bull == bull {
    it.text
  } else {
    "{farm.plan.doses(bull)}"
  }

  fn note(text: Str) {
    @typed = Typed { bull, text }
    @refused_on_leaving.swap_remove(bull)
  }

  // A step takes effect at once, unless it will have to be refused.
  fn step(change: Int) {
    doses = read_doses(@text) else {
      settle_in_field()
      return
    }

    next = max(doses + change, 0)
    note("{next}")
    if Doses.of(next) is not none and next >= doses_used(farm.plan.matings, bull) { _ = settle() }
  }

  // A number field would drop the comma of "2,5" before the page could see it.
  <input
    inputmode="numeric"
    autocomplete="off"
    role="spinbutton"
    aria-label="Doses of {farm.distinct_name(bull)}"
    aria-valuenow={farm.plan.doses(bull)}
    value={@text}
    on.input={note(value)}
    on.keydown.up.prevent={step(1)}
    on.keydown.down.prevent={step(-1)}
    on.keydown.enter={settle_in_field()}
    on.blur={if not settle() { @refused_on_leaving.add(bull) }}
  />
}

// A refusal puts the old doses back, and her next digit mustn't be added to the end of them.
action settle_in_field() {
  restart if running

  if settle() { return }
  await next_draw()
  document.active_element?.as<HTMLInputElement>()?.select()
}

// Uses what's been typed, or says why it can't and returns false.
fn settle() -> Bool {
  Typed { bull, text } = @typed.take() else return true
  doses = read_doses(text) else {
    still = "{farm.distinct_name(bull)} still has {farm.plan.doses(bull).with_commas()}."
    toasts.show("Doses are {plan.doses_form}. {still}", kind: :error, duration: 10s)
    return false
  }

  commands.set_doses(bull, doses)
  farm.plan.doses(bull) == doses
}

// The page calls this whenever it calls the limit's `move_on`.
pub fn move_on() { @refused_on_leaving.clear() }

pub fn lets_her_accept() -> Bool {
  claim if result { settle() returned true }

  if settle() and @refused_on_leaving.is_empty() { return true }
  toasts.show("Nothing was accepted. Check the doses, and accept again.", kind: :warning)
  false
}
