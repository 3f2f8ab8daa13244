test "the search has a head start of 16 passes, or of 1,000 steps if that's more" {
  (one_pass, head_start) = each((9, 1_000), (500, 8_000))
  var pace = Pace(one_pass)
  pace.count_search(head_start - 1)
  expect not pace.is_guess_due()
  pace.count_search(1)
  expect pace.is_guess_due()
}

test "the guess then waits for the search to catch up, however far ahead that was before" {
  var pace = Pace(9)
  pace.count_search(5_000)
  pace.count_guess(30)
  pace.count_search(29)
  expect not pace.is_guess_due()
  pace.count_search(1)
  expect pace.is_guess_due()
}
