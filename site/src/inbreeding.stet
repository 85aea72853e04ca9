// What can be said about a calf's inbreeding, and the words that the page uses for it.
import ./shares { Percent, Share, whole }

pub data Inbreeding {
  // Wright's coefficient, from the ancestors that are on record.
  share: Share,
  // Some ancestors are missing or may have two rows, so the real figure may be higher.
  is_uncertain: Bool,
  // One of the pair, or an ancestor, may have two rows.
  is_held: Bool = false,
} where is_uncertain or not is_held

pub table Verdict | label: Str {
  unrelated       | "Unrelated"
  within_limit    | "Within the limit"
  uncertain       | "Uncertain"
  over_limit      | "Over the limit"
  uncertain_over  | "Uncertain, and over the limit"
}

pub fn Inbreeding.is_over(self, limit: Percent) -> Bool {
  // A Percent counts in ten thousandths of the whole.
  claim result == (@share * 10_000 > limit.units * whole)

  @share > shares.from_percent(limit)
}

pub fn Inbreeding.verdict(self, limit: Percent) -> Verdict {
  claim (result is :uncertain | :uncertain_over) == @is_uncertain
  claim (result is :over_limit | :uncertain_over) == @is_over(limit)
  claim (result == :unrelated) == (@share == 0 and not @is_uncertain)

  match (@is_uncertain, @is_over(limit)) {
    (true, true) => :uncertain_over
    (true, false) => :uncertain
    (false, true) => :over_limit
    (false, false) => if @share == 0 { :unrelated } else { :within_limit }
  }
}

// As in "6.25%". An uncertain figure is "≥6.25%?", or just "?" in place of a zero.
pub fn Inbreeding.text(self, places: Size = 2) -> Text {
  require 1 <= places <= 4
  claim result.ends_with("?") == @is_uncertain
  claim if @is_uncertain and @share == 0 { result == "?" }
  claim if result == "0%" { @share == 0 and not @is_uncertain }

  if not @is_uncertain { return "{shares.figure(@share, places)}%" }
  if @share == 0 { "?" } else { "{shares.lower_bound(@share, places)}%?" }
}
