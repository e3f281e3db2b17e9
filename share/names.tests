test "a search still finds a part of a name that reads otherwise in the whole" {
  expect is_found_by("\u{1112}\u{1161}\u{11ab}", "\u{1112}")
}
