test "the pass mark itself passes, and nothing is rounded up to it" {
  expect Tally { right: 3, total: 5 }.reaches(60)
  expect not Tally { right: 599, total: 1000 }.reaches(60)
  expect not Tally { right: 0, total: 0 }.reaches(1)
}
