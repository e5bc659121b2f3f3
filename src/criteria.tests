const go: Str = `{"skill":"go","months":12}`

fn is_accepted(required: Str, preferred: Str = "") -> Bool {
  json.try_decode<NewCriteria>("\{\"required\":[{required}],\"preferred\":[{preferred}]}")
    is not none
}

test "sound criteria are accepted" {
  expect is_accepted(go)
  expect is_accepted(go, `{"skill":"go","months":60,"weight":3}`)
  expect is_accepted(`{"skill":"go","months":12,"within_months":12}`)
  expect is_accepted(`{"skill":"go","months":1,"related":[{"skill":"c","percent":99}]}`)
  expect is_accepted(
    `{"skill":"go","months":1,"also":["c"]},{"skill":"c","months":1,"also":["go"]}`
  )
}

test "criteria that are empty, ambiguous or can't be met are refused" {
  expect not is_accepted(
    each(
      "",
      `{"skill":"go","months":0}`,
      `{"skill":"go","months":13,"within_months":12}`,
      `{"skill":"go","months":1},{"skill":"GO","months":2}`,
      `{"skill":"a b","months":1},{"skill":"a  b","months":2}`,
      `{"skill":"go","months":1,"related":[{"skill":"c","percent":100}]}`,
      `{"skill":"go","months":1,"also":["GO"]}`,
      `{"skill":"go","months":1,"also":["c++","Ｃ＋＋"]}`,
      `{"skill":"go","months":1,"also":["golang"],"related":[{"skill":"golang","percent":50}]}`,
      `{"skill":"go","months":1,"related":[{"skill":"go","percent":50}]}`,
      `{"skill":"go","months":1,"related":[{"skill":"c","percent":5},{"skill":"c","percent":6}]}`,
    )
  )
}

expect not is_accepted(go, each("{go},{go}", `{"skill":"c","months":1,"weight":0}`))
