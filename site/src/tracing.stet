// Explains a pairing's figure: which ancestors cause it, by which routes, and where records stop.
import ./animal { Tag }
import ./doubles { Double }
import ./kinship { Kinship }
import ./pedigree { Pedigree, Place }
import ./shares { Share, whole }

// In a closely bred herd, an ancestor can be reached by millions of routes.
const routes_kept = 3

// Two lines that go up from the cow and from the bull, and meet only at their last animal.
pub data Route { from_cow: List<Place>, from_bull: List<Place> }

// All the routes to some point, of which only the shortest few are kept.
pub data Routes { shortest: List<Route> = [], has_more: Bool = false }

pub fn Routes.pass_through(self, place: Place) -> Bool {
  @shortest.any(route => route.from_cow.has(place) or route.from_bull.has(place))
}

// `share` is this ancestor's part of the calf's inbreeding.
pub data SharedAncestor { key place: Place, share: Share, routes: Routes }

// The animals that the cow's line and the bull's have reached.
type Ends = (Place, Place)

// `chance` is that of the calf's two genes having come down these routes.
type Climb { chance: Int = 0, routes: Routes = Routes {} }

// Follows Wright's paths, and returns the ancestors where they meet, with the largest share first.
// Routes that have reached the same two animals go on together, which keeps the work quadratic.
pub fn shared_ancestors(kinship: Kinship, cow: Place, bull: Place) -> List<SharedAncestor> {
  // Each is filed under the later of its ends, which has to climb next so that no meeting is
  // missed.
  var climbs = List.filled(max(cow, bull) + 1, Map<Ends, Climb>())
  start = Routes { shortest: [Route { from_cow: [cow], from_bull: [bull] }] }
  climbs[max(cow, bull)][(cow, bull)] = Climb { chance: whole, routes: start }

  var found = List<SharedAncestor>()
  while climbs.pop() is some(latest) {
    for ends, climb in latest {
      if ends.0 == ends.1 {
        found.push(climb.meet_at(ends.0, kinship))
      } else {
        for next in steps_up(kinship.pedigree, ends) {
          climbs[max(next.0, next.1)].get_or_insert(next, Climb {}).join(climb, next)
        }
      }
    }
  }

  found.sorted_by(ancestor => -ancestor.share)
}

fn steps_up(pedigree: Pedigree, ends: Ends) -> List<Ends> {
  parents = pedigree.parents(max(ends.0, ends.1))
  parents.map(parent => if ends.0 > ends.1 { (parent, ends.1) } else { (ends.0, parent) })
}

fn Climb.join(edit self, below: Climb, ends: Ends) {
  @chance += below.chance.ceil_div(2)
  for route in below.routes.shortest { @routes.shortest.push(route.extended_to(ends)) }
  @routes.shortest.sort_by(route => route.from_cow.size + route.from_bull.size)
  if below.routes.has_more or @routes.shortest.size > routes_kept { @routes.has_more = true }
  @routes.shortest.truncate(routes_kept)
}

fn Route.extended_to(self, ends: Ends) -> Route {
  if @from_cow.last() == ends.0 {
    Route { ..self, from_bull: @from_bull + [ends.1] }
  } else {
    Route { ..self, from_cow: @from_cow + [ends.0] }
  }
}

fn Climb.meet_at(self, place: Place, kinship: Kinship) -> SharedAncestor {
  // This is a half, or more if the ancestor is inbred too.
  same_gene = kinship.calf(place, place).share
  share = Int((i128(@chance) * same_gene + whole - 1) / whole)

  // After hundreds of generations, rounding up could take it past the whole.
  SharedAncestor { place, share: min(share, whole), routes: @routes }
}

// The animals on either side of a pairing that lack a parent, nearest first.
pub fn gaps(pedigree: Pedigree, cow: Place, bull: Place) -> List<Place> {
  with_ancestors(pedigree, [cow, bull]).filter(place => pedigree.animals[place].lacks_a_parent())
}

// The doubles that hold a pairing of this cow with any of these bulls.
pub fn holding(kinship: Kinship, cow: Str, bulls: [Tag]) -> List<Double> {
  places = ([Tag(cow)] + bulls).filter_map(tag => kinship.pedigree.place_of(tag))
  behind = Set.of(with_ancestors(kinship.pedigree, places))
  kinship.doubles.filter(it => behind.has(it.named) or behind.has(it.nameless))
}

// These animals and all of their ancestors, nearest first.
fn with_ancestors(pedigree: Pedigree, places: [Place]) -> List<Place> {
  var waiting = Deque<Place>(), seen = Set<Place>(), found = List<Place>()
  for place in places { waiting.push_back(place) }
  while waiting.pop_front() is some(place) {
    if seen.has(place) { continue }
    seen.add(place)
    found.push(place)
    for parent in pedigree.parents(place) { waiting.push_back(parent) }
  }

  found
}
