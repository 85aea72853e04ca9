// Small views that several screens share.
import ./farm

pub view AnimalName(tag: Str) {
  live label = farm.herd.label(tag)

  <span>
    {@label}
    if @label != tag { " " <span class="tag">{tag}</span> }
  </span>
}

pub view LimitField() {
  <label class="limit">
    "Inbreeding limit"
    <span class="input">
      <input
        aria-label="Inbreeding limit"
        inputmode="decimal"
        value={farm.policy.limit}
        on.change={farm.set_limit(value)}
      />
      "%"
    </span>
  </label>
}
