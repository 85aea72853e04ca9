// The field for a bull's doses. Unlike the limit's, it's settled when she goes to another screen,
// the up and down keys step it, and its number is selected after a refusal.
import browser
import ../plan { Doses, doses_used, read_doses }
import ./farm
import ./navigation
import ./typed_numbers { Field }

// On some phones a tap leaves the focus in the field, and one that's removed gets no blur.
task settle_on_leaving {
  restart on navigation.screen

  _ = typed_numbers.settle(:doses)
}

pub view DosesField(bull: Str) {
  live field = Field.doses(bull)
  live text = typed_numbers.text_in(@field) else "{farm.plan.doses(bull)}"

  // A step takes effect at once, unless it will have to be refused.
  fn step(change: Int) {
    doses = read_doses(@text) else {
      settle_in_field()
      return
    }

    next = max(doses + change, 0)
    typed_numbers.note(@field, "{next}")
    if Doses.of(next) is not none and next >= doses_used(farm.plan.matings, bull) {
      _ = typed_numbers.settle(:doses)
    }
  }

  // A number field would drop the comma of "2,5" before the page could see it.
  <input
    inputmode="numeric"
    autocomplete="off"
    role="spinbutton"
    aria-label="Doses of {farm.distinct_name(bull)}"
    aria-valuenow={farm.plan.doses(bull)}
    value={@text}
    on.input={typed_numbers.note(@field, value)}
    on.keydown.up.prevent={step(1)}
    on.keydown.down.prevent={step(-1)}
    on.keydown.enter={settle_in_field()}
    on.blur={typed_numbers.leave(@field)}
  />
}

// A refusal puts the old doses back, and her next digit mustn't be added to the end of them.
action settle_in_field() {
  restart if running

  if typed_numbers.settle(:doses) { return }
  await next_draw()
  document.active_element?.as<HTMLInputElement>()?.select()
}
