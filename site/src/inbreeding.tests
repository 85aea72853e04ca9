test "an uncertain figure says no more than is known" {
  expect Inbreeding { share: whole / 32, is_uncertain: true }.text() == "≥3.12%?"
  expect Inbreeding { share: whole / 32, is_uncertain: true }.text(places: 4) == "≥3.125%?"
  expect Inbreeding { share: whole >> 15, is_uncertain: true }.text() == ">0%?"
}
