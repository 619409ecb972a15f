test "bisecting ends just where enough turns to not enough, in either direction" (
  between: List<Bool>,
) {
  answers = [true] + between + [false]
  up = bisect(0, answers.size - 1, index => answers[index])
  expect answers[up] and not answers[up + 1]

  down = bisect(answers.size - 1, 0, index => not answers[index])
  expect not answers[down] and answers[down - 1]
}

test "the lowest figure is found, from a limit's own up to the ceiling" {
  for own in 1..=20 {
    for needed in 1..=20 {
      expect lowest(own, 20, figure => figure >= needed) == max(own, needed)
    }
  }
}
