// The calf's pedigree for four generations, with the shared ancestors in color and the gaps marked.
import ../animal { Sex }
import ../pedigree { Place }
import ../tracing { SharedAncestor }
import ./farm
import ./parts { color_at }

const generations = 4

// `shared` is in order of rank, which picks each one's color.
pub view FamilyTree(cow: Place, bull: Place, shared: [SharedAncestor]) {
  <figure>
    <ul class="tree" aria-label="The calf's pedigree">
      <Branch place={cow} generation={1} shared={shared}/>
      <Branch place={bull} generation={1} shared={shared}/>
    </ul>
    <figcaption>"Sires are above dams. ◆ is a founder, and › has older records."</figcaption>
  </figure>
}

view Branch(place: Place, generation: Int, shared: [SharedAncestor]) {
  live animal = farm.herd.animals[place]
  live rank = shared.find_where(ancestor => ancestor.place == place)

  <li>
    <span
      class="node"
      class.shared={@rank is not none}
      class.on-route={shared.any(ancestor => ancestor.routes.pass_through(place))}
      style.--color={color_at(@rank else 0)}
      data-tip="{@animal.name} {@animal.tag}"
    >
      <span class="name" class.is-tag={@animal.name.is_empty()}>{@animal.name_or_tag()}</span>
      if @animal.is_founder {
        <small>"◆"</small>
      } else if generation == generations {
        <small>
          if @animal.lacks_a_parent() { "?" } else { "›" }
        </small>
      }
    </span>
    if generation < generations and not @animal.is_founder {
      <ul>
        for sex in [Sex.bull, :cow] {
          if farm.herd.parent(place, sex) is some(parent) {
            <Branch place={parent} generation={generation + 1} shared={shared}/>
          } else {
            <li><span class="node missing">"{sex.as_parent}?"</span></li>
          }
        }
      </ul>
    }
  </li>
}
