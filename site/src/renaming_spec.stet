// What a plan should come to once tags are changed. This is only for the claims in herd_book.stet.
import ./animal { Tag }
import ./plan { Doses, Matings, Plan, doses_used }
import ./renaming { Renamed }

// The claims use this in place of `renaming.tag_now`, so that a slip in that would be noticed.
pub spec fn new_tag(renamed: Renamed, tag: Tag) -> Tag { renamed.get(tag) else tag }

// No mating is made up.
pub spec fn are_all_from(after: Matings, before: Matings, renamed: Renamed) -> Bool {
  every cow, bull in after {
    any dam, sire in before {
      new_tag(renamed, dam) == cow and new_tag(renamed, sire) == bull
    }
  }
}

// The doses of all those whose tag is now `bull`.
pub spec fn pooled_doses(stock: [MapEntry<Tag, Doses>], renamed: Renamed, bull: Tag) -> Int {
  stock.sum(it => if new_tag(renamed, it.key) == bull { it.value } else { 0 })
}

pub spec fn can_pool(plan: Plan, renamed: Renamed) -> Bool {
  every bull: Tag {
    pooled_doses(plan.stock.entry_list(), renamed, bull) <= 99_999
  }
}

// Each of them had a dose for each of his cows, so the pool has one for each of theirs.
pub proof fn pooled_doses_suffice(plan: Plan, renamed: Renamed, bull: Tag, cows: Size) {
  require cows <= plan.matings.size
  claim plan.matings.entry_list()[..cows].count(it => new_tag(renamed, it.value) == bull)
    <= pooled_doses(plan.stock.entry_list(), renamed, bull)

  (matings, stock) = (plan.matings.entry_list(), plan.stock.entry_list())
  first_doses_suffice(plan, renamed, bull, stock.size)
  count_same(
    matings,
    it => new_tag(renamed, it.value) == bull,
    it => new_tag(renamed, it.value) == bull
      and any held in stock[..stock.size] { held.key == it.value },
  )
}

// The same, for just the first few bulls in the stock.
proof fn first_doses_suffice(plan: Plan, renamed: Renamed, bull: Tag, bulls: Size) {
  require bulls <= plan.stock.size
  claim plan.matings.entry_list().count(
    it => new_tag(renamed, it.value) == bull
      and any held in plan.stock.entry_list()[..bulls] { held.key == it.value }
  ) <= pooled_doses(plan.stock.entry_list()[..bulls], renamed, bull)

  if bulls > 0 { first_doses_suffice(plan, renamed, bull, bulls - 1) }
}
