// How many tries there are, if each falls one trunk short.
fn tries_for(total: Int, take effort: Effort) -> Int {
  var tries = 0
  while not effort.is_spent() {
    effort.spend([total], [total - 1])
    tries += 1
  }

  tries
}

test "a small order gets many tries, however full it is" {
  fullness = each(0.1, 0.9)
  expect tries_for(100, for_early_pass(fullness, 100)) == 15
  expect tries_for(100, for_last_pass(fullness, each(false, true))) == 61
}

test "a large order gets fewer tries the fuller it is" {
  (total, fullnesses) = (1_000_000, [1.0 / 3.0, 0.5, 0.6, 0.7])
  expect fullnesses.map(part => tries_for(total, for_early_pass(part, total))) == [3, 3, 1, 0]
  expect fullnesses.map(part => tries_for(total, for_last_pass(part, true))) == [16, 3, 1, 1]
  expect fullnesses.map(part => tries_for(total, for_last_pass(part, false))) == [3, 3, 1, 1]
}
