// An animal's tag changes when it's corrected, or when its row is joined to another.
import ./animal { Tag }

// Each old tag's new one. Two tags may become one.
pub type Renamed = Map<Tag, Tag>

// The tag that the animal who had this one has now.
pub fn tag_now(renamed: Renamed, tag: Str) -> Tag { renamed.get(tag) else tag }

// What two changes come to, when one is made after the other.
pub fn chain(first: Renamed, second: Renamed) -> Renamed {
  var renamed = copy first
  for _, edit tag in renamed { tag = tag_now(second, tag) }
  for was, now in second { renamed[was] = now }
  renamed
}

test "a corrected tag follows its row into the one that it's joined to" {
  corrected: Renamed = Map.of(["A"], it => (it, "NERONE"))
  joined: Renamed = Map.of(["NERONE"], it => (it, "IT1"))
  expect ["A", "NERONE", "B"].map(it => tag_now(chain(corrected, joined), it))
    == ["IT1", "IT1", "B"]
}
