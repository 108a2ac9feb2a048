const national = 0
const rural = 1

// A city of 1,000 and a village of 101. Sites 0 and 1 serve the city, and site 2 serves both.
fn two_districts() -> Coverage {
  districts = [
    District { population: 1000, obligations: Set.of([national]) },
    District { population: 101, obligations: Set.of([national, rural]) },
  ]

  Coverage.new(districts, [Set.of([0]), Set.of([0]), Set.of([0, 1])], 2, 50)
}

test "a district counts once, until the last of its sites is lost" {
  var coverage = two_districts()
  coverage.set_credit(0, :full)
  coverage.set_credit(1, :full)
  expect coverage.credited(national) == 1000
  coverage.set_credit(0, :nothing)
  expect coverage.credited(national) == 1000
  coverage.set_credit(1, :nothing)
  expect coverage.credited(national) == 0
}

test "two shared sites don't add up to a whole one" {
  var coverage = two_districts()
  coverage.set_credit(0, :discounted)
  coverage.set_credit(1, :discounted)
  expect coverage.credited(national) == 500
}

test "a shared site doesn't discount a district that has a site of its own" {
  var coverage = two_districts()
  coverage.set_credit(0, :full)
  coverage.set_credit(2, :discounted)
  expect coverage.credit_of(0) == :full and coverage.credit_of(1) == :discounted
  expect coverage.credited(national) == 1050.5 and coverage.credited(rural) == 50.5
}

test "the city adds nothing to the rural obligation" {
  var coverage = two_districts()
  coverage.set_credit(0, :full)
  expect coverage.credited(rural) == 0
}
