// The field for the inbreeding limit, which Accept has to ask before it goes ahead.
import widgets/toasts
import ../shares
import ./commands
import ./farm

// What's been typed, until it's used or refused.
var typed: Text? = none

// Pressing Accept takes the focus from the field before it clicks, too soon for a refusal to be
// read.
var was_refused_on_leaving = false

pub view LimitField() {
  <label class="limit">
    "Inbreeding limit"
    <span class="input">
      <input
        aria-label="Inbreeding limit"
        inputmode="decimal"
        value={@typed else "{farm.policy.limit}"}
        on.input={(@typed, @was_refused_on_leaving) = (value, false)}
        on.keydown.enter={_ = settle()}
        on.blur={if not settle() { @was_refused_on_leaving = true }}
      />
      "%"
    </span>
  </label>
}

// Uses what's been typed, or says why it can't and returns false.
fn settle() -> Bool {
  text = @typed.take() else return true
  limit = shares.read_percent(text) else {
    still = "Your limit of {farm.policy.limit_text()}% still applies."
    toasts.show("A limit is {shares.percent_form}. {still}", kind: :error, duration: 10s)
    return false
  }

  commands.set_limit(limit)
  true
}

// The page calls this as any press of the pointer begins, and after any click. By then, she's had
// the chance to read an earlier refusal.
pub fn move_on() { @was_refused_on_leaving = false }

// On some phones a tap leaves the focus in the field, so its text may not be settled yet.
pub fn lets_her_accept() -> Bool {
  claim if result { settle() returned true }

  if settle() and not @was_refused_on_leaving { return true }
  toasts.show("Nothing was accepted. Check the limit, and accept again.", kind: :warning)
  false
}
