import ./samples { job, month, related, skill_named }

// Months of Go from 2020 to 2025.
fn go_months(jobs: [Job], others: [Related] = []) -> Months {
  (from, until) = (month_number(month("2020-01")), month_number(month("2026-01")))
  months_in(jobs, [skill_named("go")], others, from, until)
}

test "a job counts from its first month to its last" {
  expect go_months([]) == 0
  expect go_months([job("2021-05", "2021-05", "go")]) == 1
  expect go_months([job("2021-11", "2022-02", "sql go")]) == 4
  expect go_months([job("2021-11", "2022-02", "sql")]) == 0
}

test "overlapping months count once, and gaps don't count" {
  jobs = [
    job("2023-01", "2023-03", "go"),
    job("2021-07", "2022-06", "go go"),
    job("2021-01", "2021-12", "go"),
    job("2021-02", "2021-03", "go"),
  ]

  expect go_months(jobs) == 21
}

test "only months in the range count" {
  expect go_months([job("1940-01", "2020-02", "go")]) == 2
  expect go_months([job("2025-10", each("", "9999-12"), "go")]) == 3
  expect go_months([job("2010-01", "2019-12", "go"), job("2026-01", "", "go")]) == 0
}

test "a month earns its best rate, and rates don't add up" {
  others = [related("c", 35), related("rust", 60)]
  expect go_months([job("2021-01", "2021-03", "c")], others) == 1.05
  expect go_months([job("2021-01", "2021-10", "c rust")], others) == 6
  expect go_months([job("2021-01", "2021-10", "c go rust")], others) == 10
  expect go_months([job("2021-01", "2021-10", "c"), job("2021-09", "2021-12", "go")], others) == 6.8
}
