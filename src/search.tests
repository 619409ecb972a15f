test "bisecting ends just where enough turns to not enough, in either direction" (
  between: List<Bool>,
) {
  answers = [true] + between + [false]
  up = bisect(0, answers.size - 1, index => answers[index])
  expect answers[up] and not answers[up + 1]

  down = bisect(answers.size - 1, 0, index => not answers[index])
  expect not answers[down] and answers[down - 1]
}
