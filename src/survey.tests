import ./gate { span }

test "a bound holds for wider spans, and a way for narrower ones" {
  var survey = Survey.new()
  survey.add_bound(span(10, 12), 70)
  survey.add_way(span(8, 14), 90)
  expect survey.at_least(span(9, 12)) == 70 and survey.at_least(span(11, 20)) == 0
  expect survey.at_most(span(9, 12)) == 90 and survey.at_most(span(11, 20)) == forever
}

test "it finds the highest of many bounds" {
  var survey = Survey.new()
  for level in 0..64 { survey.add_bound(span(level, level), level * 37 % 64) }
  for level in 0..63 {
    expect survey.at_least(span(level, level + 1)) == max(level * 37 % 64, (level + 1) * 37 % 64)
  }

  expect survey.at_least(span(0, 0)) == 0
}
