// How inbred the calf of any two animals would be, by the tabular method.
import ./animal { Animal }
import ./doubles { Double }
import ./inbreeding { Inbreeding }
import ./pedigree { Pedigree, Place }
import ./shares { Share, average, whole }

// The chance that a gene from `a` and one from `b` are copies of one ancestor's, which is also the
// inbreeding of their calf.
pub spec fn coancestry(pedigree: Pedigree, a: Place, b: Place) -> Share {
  decreases (a + b, b)

  if a < b { return coancestry(pedigree, b, a) }
  if a >= pedigree.animals.size { return 0 }
  (sire, dam) = (pedigree.parent(a, :bull), pedigree.parent(a, :cow))
  if a == b {
    average(whole, if sire is some(s) and dam is some(d) { coancestry(pedigree, s, d) } else { 0 })
  } else {
    average(
      if sire is some(s) { coancestry(pedigree, s, b) } else { 0 },
      if dam is some(d) { coancestry(pedigree, d, b) } else { 0 },
    )
  }
}

// Whether an animal or any of its ancestors lacks a parent.
pub spec fn has_gap(pedigree: Pedigree, place: Place) -> Bool {
  decreases place

  if place >= pedigree.animals.size { return false }
  pedigree.animals[place].lacks_a_parent()
    or (pedigree.parent(place, :bull) is some(sire) and has_gap(pedigree, sire))
    or (pedigree.parent(place, :cow) is some(dam) and has_gap(pedigree, dam))
}

// Whether an animal or any of its ancestors is one of two rows that may be one animal.
pub spec fn has_double(pedigree: Pedigree, found: [Double], place: Place) -> Bool {
  any it in found {
    descends_from(pedigree, place, it.named) or descends_from(pedigree, place, it.nameless)
  }
}

// A row has an animal's coancestry with each one before it, and then with itself.
type Rows = List<List<Share>>

spec fn is_table_of(rows: [List<Share>], pedigree: Pedigree) -> Bool {
  every a, row in rows {
    row.size == a + 1 and every b, share in row { share == coancestry(pedigree, a, b) }
  }
}

pub type Kinship {
  pub readonly pedigree: Pedigree,
  pub readonly doubles: List<Double>,
  rows: Rows,
  gaps: List<Bool>,
  holds: List<Bool>,
}
  claim @rows.size == @pedigree.animals.size and is_table_of(@rows, @pedigree)
  claim @gaps.size == @pedigree.animals.size
  claim every place, gap in @gaps { gap == has_gap(@pedigree, place) }
  claim @holds.size == @pedigree.animals.size
  claim every place, hold in @holds { hold == has_double(@pedigree, @doubles, place) }

pub spec fn Kinship.is_held(self, cow: Str, bull: Str) -> Bool {
  @pedigree.place_of(cow) is some(dam)
    and @pedigree.place_of(bull) is some(sire)
    and (has_double(@pedigree, @doubles, dam) or has_double(@pedigree, @doubles, sire))
}

pub fn Kinship.of(pedigree: Pedigree) -> Kinship {
  claim identical(result.pedigree, pedigree)
  claim result.doubles == doubles.find(pedigree.animals)

  var rows = Rows()
  for place in 0..pedigree.animals.size {
    invariant rows.size == place and is_table_of(rows, pedigree)

    rows.push(next_row(pedigree, rows))
  }

  found = doubles.find(pedigree.animals)
  Kinship {
    pedigree,
    doubles: found,
    rows,
    gaps: find_gaps(pedigree),
    holds: find_holds(pedigree, found),
  }
}

fn next_row(pedigree: Pedigree, rows: [List<Share>]) -> List<Share> {
  proved require rows.size < pedigree.animals.size and is_table_of(rows, pedigree)
  claim result.size == rows.size + 1
  claim every other, share in result { share == coancestry(pedigree, rows.size, other) }

  (sire, dam) = (pedigree.parent(rows.size, :bull), pedigree.parent(rows.size, :cow))
  var row = List<Share>()
  for other in 0..rows.size {
    row.push(average(look_up(rows, sire, other), look_up(rows, dam, other)))
  }

  row.push(average(whole, look_up(rows, sire, dam)))
  row
}

// A missing parent adds nothing here. It makes the answer uncertain instead.
fn look_up(rows: [List<Share>], first: Place?, second: Place?) -> Share {
  (some(a), some(b)) = (first, second) else return 0
  rows[max(a, b)][min(a, b)]
}

fn find_gaps(pedigree: Pedigree) -> List<Bool> {
  claim result.size == pedigree.animals.size
  claim every place, gap in result { gap == has_gap(pedigree, place) }

  var gaps = List<Bool>()
  for place, animal in pedigree.animals {
    behind_sire = pedigree.parent(place, :bull) is some(sire) and gaps[sire]
    behind_dam = pedigree.parent(place, :cow) is some(dam) and gaps[dam]
    gaps.push(animal.lacks_a_parent() or behind_sire or behind_dam)
  }

  gaps
}

fn find_holds(pedigree: Pedigree, found: [Double]) -> List<Bool> {
  claim result.size == pedigree.animals.size
  claim every place, hold in result { hold == has_double(pedigree, found, place) }

  var holds = List<Bool>()
  for place in 0..pedigree.animals.size {
    behind_sire = pedigree.parent(place, :bull) is some(sire) and holds[sire]
    behind_dam = pedigree.parent(place, :cow) is some(dam) and holds[dam]
    is_double = found.any(it => it.named == place or it.nameless == place)
    holds.push(is_double or behind_sire or behind_dam)
  }

  holds
}

pub fn Kinship.calf(self, cow: Place, bull: Place) -> Inbreeding {
  require cow < @pedigree.animals.size and bull < @pedigree.animals.size
  claim result.share == coancestry(@pedigree, cow, bull)
  claim result.is_held
    == (has_double(@pedigree, @doubles, cow) or has_double(@pedigree, @doubles, bull))
  claim result.is_uncertain
    == (has_gap(@pedigree, cow) or has_gap(@pedigree, bull) or result.is_held)

  is_held = @holds[cow] or @holds[bull]
  is_uncertain = @gaps[cow] or @gaps[bull] or is_held
  Inbreeding { share: look_up(@rows, cow, bull), is_uncertain, is_held }
}

// Whether every line of an animal's pedigree goes back to a founder.
pub fn Kinship.is_complete(self, tag: Str) -> Bool {
  claim result
    == any place, it in @pedigree.animals { it.tag == tag and not has_gap(@pedigree, place) }

  @pedigree.place_of(tag) is some(place) and not @gaps[place]
}

// Nothing is known about an animal that isn't in the pedigree, so its calves are uncertain.
pub fn Kinship.calf_of(self, cow: Str, bull: Str) -> Inbreeding {
  claim every a, dam in @pedigree.animals {
    every b, sire in @pedigree.animals {
      if dam.tag == cow and sire.tag == bull { result == @calf(a, b) }
    }
  }

  claim result.is_held == @is_held(cow, bull)
  claim if @is_held(cow, bull) { result.is_uncertain }
  claim if (every it in @pedigree.animals { it.tag != cow })
      or every it in @pedigree.animals { it.tag != bull } {
    result.is_uncertain
  }

  match (@pedigree.place_of(cow), @pedigree.place_of(bull)) {
    (some(dam), some(sire)) => @calf(dam, sire)
    else => Inbreeding { share: 0, is_uncertain: true }
  }
}

// A parent that's missing, however far back, makes all of an animal's pairings uncertain.
pub proof fn no_gap_is_overlooked(pedigree: Pedigree, line: [Place], from: Size) {
  require pedigree.is_ancestry(line) and from < line.size
  require pedigree.animals[line[line.size - 1]] is Animal { is_founder: false, sire: none, .. }
    | Animal { is_founder: false, dam: none, .. }
  claim has_gap(pedigree, line[from])
  decreases line.size - from

  if from + 1 < line.size { no_gap_is_overlooked(pedigree, line, from + 1) }
}

// Two animals that share an ancestor, however far back, never get a figure of zero.
pub proof fn no_relative_is_overlooked(pedigree: Pedigree, a: Place, b: Place, shared: Place) {
  require descends_from(pedigree, a, shared) and descends_from(pedigree, b, shared)
  claim coancestry(pedigree, a, b) > 0
  decreases (a + b, b)

  if a < b {
    no_relative_is_overlooked(pedigree, b, a, shared)
  } else if a > b {
    if pedigree.parent(a, :bull) is some(sire) and descends_from(pedigree, sire, shared) {
      no_relative_is_overlooked(pedigree, sire, b, shared)
    } else if pedigree.parent(a, :cow) is some(dam) {
      no_relative_is_overlooked(pedigree, dam, b, shared)
    }
  }
}

// An animal counts as descending from itself, so that a bull and his daughter share an ancestor.
pub spec fn descends_from(pedigree: Pedigree, place: Place, ancestor: Place) -> Bool {
  claim if result { ancestor <= place < pedigree.animals.size }
  decreases place

  if place >= pedigree.animals.size { return false }
  place == ancestor
    or (pedigree.parent(place, :bull) is some(sire) and descends_from(pedigree, sire, ancestor))
    or (pedigree.parent(place, :cow) is some(dam) and descends_from(pedigree, dam, ancestor))
}

// The textbook's figures for close kin are the least that they get, whatever else the herd holds.
pub proof fn a_parent_and_its_calf_get_a_quarter(pedigree: Pedigree, calf: Place, parent: Place) {
  require calf < pedigree.animals.size and parent < pedigree.animals.size
  require pedigree.animals[calf].is_calf_of(pedigree.animals[parent].tag)
  claim coancestry(pedigree, calf, parent) * 4 >= whole
  claim coancestry(pedigree, parent, calf) * 4 >= whole
}

// That's an eighth for half siblings, and a quarter for full ones.
pub proof fn siblings_get_an_eighth_for_each_shared_parent(pedigree: Pedigree, a: Place, b: Place) {
  require a < pedigree.animals.size and b < pedigree.animals.size
  claim coancestry(pedigree, a, b) * 8
    >= whole * shared_parents(pedigree.animals[a], pedigree.animals[b])
}

pub spec fn shared_parents(a: Animal, b: Animal) -> Int {
  Int(a.sire is not none and a.sire == b.sire) + Int(a.dam is not none and a.dam == b.dam)
}
