// Small views that several screens share.
import ./farm
import ./navigation
import ./selection

pub view AnimalName(tag: Str) {
  live name = farm.herd.name_or_tag(tag)

  <span>
    {@name}
    if @name != tag { " " <span class="tag">{tag}</span> }
  </span>
}

// It leads to the pair's trace, if both are still in the grid.
pub view CalfFigure(cow: Str, bull: Str) {
  live calf = farm.kinship.calf_of(cow, bull)
  live verdict = @calf.verdict(farm.policy.limit)

  fn show_trace() {
    selection.choose(cow, bull)
    navigation.go_to(:grid)
  }

  <span>
    if farm.cows.has(cow) and farm.bulls.has(bull) {
      <button
        class="plain figure"
        data-verdict={@verdict}
        data-tip="Trace their ancestors"
        on.click={show_trace()}
      >
        {@calf.text()}
      </button>
    } else {
      <span class="figure" data-verdict={@verdict}>{@calf.text()}</span>
    }
    " " <span class="tag verdict">{@verdict.label}</span>
  </span>
}

pub const ranks_with_a_color = 5

// The color of the ancestor or the bloodline that has this rank.
pub table color_at(rank: Size) -> Literal {
  0    => "var(--rank-1)"
  1    => "var(--rank-2)"
  2    => "var(--rank-3)"
  3    => "var(--rank-4)"
  4    => "var(--rank-5)"
  else => "var(--rank-other)"
}

// Takes the place of a screen that has nothing to show yet.
pub view NeedsAnimals(children: view()) {
  <section class="panel needs-animals">
    <img src="/buffalo.svg" alt="" width="72" height="72"/>
    <p>children()</p>
    <button class="primary" on.click={navigation.go_to(:herd)}>"Add animals"</button>
  </section>
}

pub view Problem(text: Text?) {
  if text is some(message) { <p class="alert danger problem" role="alert">{message}</p> }
}

// A button that ignores the second half of a double click. It's for a press that changes what the
// next one would do.
pub view SinglePressButton(children: view(), on.press, ...button) {
  <button on.click={if event.click_count < 2 { on.press() }} ...>
    children()
  </button>
}
