// The field for the inbreeding limit. It's on two screens, which show the same text.
import ./farm
import ./typed_numbers

pub view LimitField() {
  <label class="limit">
    "Inbreeding limit"
    <span class="input">
      <input
        aria-label="Inbreeding limit"
        inputmode="decimal"
        value={typed_numbers.text_in(:limit) else "{farm.policy.limit}"}
        on.input={typed_numbers.note(:limit, value)}
        on.keydown.enter={_ = typed_numbers.settle(:limit)}
        on.blur={typed_numbers.leave(:limit)}
      />
      "%"
    </span>
  </label>
}
