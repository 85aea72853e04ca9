// Shows why a pairing has its figure.
import icons { Icon }
import locale
import ../animal { Animal, Tag }
import ../inbreeding { Inbreeding }
import ../pedigree { Place }
import ../shares { Percent }
import ../tracing { Route, SharedAncestor }
import ./commands
import ./doubles_notice { describe_double }
import ./family_tree { FamilyTree }
import ./farm
import ./parts { AnimalName, SinglePressButton, color_at }

const ancestors_listed = 6
const gaps_listed = 4

pub view TracePanel(cow: Str, bull: Str) {
  live calf = farm.kinship.calf_of(cow, bull)

  <section class="panel" id="trace" aria-label="Selected pairing">
    <header>
      <h2>"{farm.distinct_name(cow)} × {farm.distinct_name(bull)}"</h2>
      <strong class="figure total" data-verdict={@calf.verdict(farm.policy.limit)}>
        {@calf.text(places: 4)}
      </strong>
    </header>
    <p class="summary">{summary(@calf, farm.policy.limit)}</p>
    <Planning cow={cow} bull={bull}/>
    if @calf.is_held { <Hold cow={cow} bull={bull}/> }
    if farm.herd.place_of(cow) is some(dam) and farm.herd.place_of(bull) is some(sire) {
      <Ancestry cow={dam} bull={sire} key={(dam, sire)}/>
    }
  </section>
}

fn summary(calf: Inbreeding, limit: Percent) -> Text {
  your_limit = "your limit of {shares.figure(shares.from_percent(limit))}%"
  match calf.verdict(limit) {
    :unrelated => "Unrelated. Both pedigrees go back to founders, and share no ancestor."
    :within_limit => "Within {your_limit}. Both pedigrees go back to founders."
    :over_limit => "Over {your_limit}."
    :uncertain_over => "Uncertain, and already over {your_limit}."
    :uncertain if calf.share == 0 and calf.is_held =>
      "Uncertain. They may be related through an animal with two rows."
    :uncertain if calf.share == 0 => "Uncertain. They may be related through missing ancestors."
    :uncertain => "Uncertain. It's at least this much, and may be over {your_limit}."
  }
}

// The second half of a double click would cancel the mating that the first had planned.
view Planning(cow: Str, bull: Str) {
  live planned_bull = farm.plan.matings.get(cow)
  live has_dose = farm.plan.doses_left(bull) > 0
  live service = farm.open_services.get(cow)
  live is_planned = @planned_bull == bull

  <div class="row">
    <SinglePressButton
      class.primary={not @is_planned}
      disabled={@service is not none or (not @is_planned and not @has_dose)}
      on.press={commands.set_planned(cow, bull, not @is_planned)}
    >
      if @is_planned { "Cancel this mating" } else { "Plan this mating" }
    </SinglePressButton>
    if @is_planned {
      <span class="badge primary">"Planned"</span>
    } else if @service is some(it) {
      <span class="muted">
        "She's taken: {farm.progress_of(cow).label()} by {farm.distinct_name(it.bull)}."
      </span>
    } else if not @has_dose {
      <span class="muted">"He has no doses left. Add some under Plan."</span>
    } else if @planned_bull is some(other) {
      <span class="muted">"He would replace {farm.distinct_name(other)}."</span>
    }
  </div>
}

view Hold(cow: Str, bull: Str) {
  live pairs = tracing.holding(farm.kinship, cow, [Tag(bull)]).map(it => describe_double(it))

  <p class="alert warning hold">
    <Icon name={icons.circle_question_mark}/>
    "This pairing isn't proposed while {locale.list(@pairs)}."
  </p>
}

view Ancestry(cow: Place, bull: Place) {
  var shows_all = false
  live shared = tracing.shared_ancestors(farm.kinship, cow, bull)
  live gaps = tracing.gaps(farm.herd, cow, bull).map(place => farm.herd.animals[place])

  if not @gaps.is_empty() {
    <p class="alert warning gaps">
      <Icon name={icons.circle_question_mark}/>{describe_gaps(@gaps)}
    </p>
  }
  <FamilyTree cow={cow} bull={bull} shared={@shared}/>
  if not @shared.is_empty() {
    <h3>{@shared.size.with_noun("shared ancestor", "shared ancestors")}</h3>
    <ol class="ancestors">
      for rank, ancestor in @shared if @shows_all or rank < ancestors_listed {
        <Ancestor ancestor={ancestor} rank={rank}/>
      }
    </ol>
  }
  if @shared.size > ancestors_listed and not @shows_all {
    <button class="link" on.click={@shows_all = true}>"Show all {@shared.size}"</button>
  }
}

fn describe_gaps(animals: [Animal]) -> Text {
  var missing = animals[..min(animals.size, gaps_listed)].map(
    it => "the {it.missing_parents()} of {it.name_or_tag()}"
  )
  if animals.size > gaps_listed { missing.push("parents of {animals.size - gaps_listed} more") }
  "Not on record: {locale.list(missing)}."
}

view Ancestor(ancestor: SharedAncestor, rank: Size) {
  <li style.border-color={color_at(rank)}>
    <header>
      <AnimalName tag={farm.herd.animals[ancestor.place].tag}/>
      <span class="number">"{shares.figure(ancestor.share, places: 4)}%"</span>
    </header>
    for i, route in ancestor.routes.shortest key i { <p class="route">{describe_route(route)}</p> }
    if ancestor.routes.has_more { <p class="route">"and by other routes"</p> }
  </li>
}

// The arrows point from parent to calf, which is the way that the genes go.
fn describe_route(route: Route) -> Text {
  up = route.from_cow.map(place => farm.herd.animals[place].name_or_tag())
  down = route.from_bull.reversed()[1..].map(place => " → {farm.herd.animals[place].name_or_tag()}")
  up.join(" ← ") + down.join("")
}
