test "her own levels come before the sample's" {
  drafts = Sources { own_text: "Boat\naa" }.drafts()
  expect drafts.size == 481 and drafts[0].name == "Boat"
}
