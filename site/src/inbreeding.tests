test "an uncertain figure says no more than is known" {
  expect Inbreeding { share: whole / 32, is_uncertain: true }.text() == "≥3.12%?"
  expect Inbreeding { share: whole / 32, is_uncertain: true }.text(places: 4) == "≥3.125%?"
  expect Inbreeding { share: whole >> 15, is_uncertain: true }.text() == ">0%?"
}

type Places = Int where 1 <= it <= 4
type Halvings = Int where 0 <= it <= 30
type Millionths = Decimal(4)

test "every figure, read back as a number, is as near as its sign allows" (
  drawn: Share,
  halvings: Halvings,
  is_uncertain: Bool,
  places: Places,
) {
  share = each(drawn, whole - drawn) >> halvings
  text = Inbreeding { share, is_uncertain }.text(places: places)

  // These count in millionths of a share's unit. `step` is one in the last decimal place.
  exact = i128(share) * 1_000_000
  step = i128(whole) * Int(10).pow(4 - places)
  if text is "?" | "0%" {
    expect share == 0
  } else if text == ">0%?" {
    expect 0 < exact < step
  } else if text.strip_prefix("≥") is some(bound) {
    expect is_uncertain and 0 < value(bound) <= exact < value(bound) + step
  } else if text.strip_prefix("<") is some(bound) {
    expect not is_uncertain and 0 < exact < value(bound)
  } else {
    expect not is_uncertain and -step <= 2 * (exact - value(text)) < step
  }
}

fn value(figure: Str) -> i128 {
  number = Millionths.read(figure.cut('%').0) else panic("{figure} has no number")
  i128(number.units) * whole
}
