fn standard(text: Str) -> Int { count_parts(text, PartSizes {}) }

expect gsm_basic.size == 127 and gsm_extended.size == 10

test "a plain text has 160 characters in one part, and then 153 in each" {
  expect [0, 160, 161, 306, 307].map(size => standard("a".repeat(size))) == [1, 1, 2, 2, 3]
}

test "a Unicode text has 70 characters in one part, and then 67 in each" {
  expect [70, 71, 134, 135].map(size => standard("ũ".repeat(size))) == [1, 2, 2, 3]
}

test "one character outside the alphabet makes the whole text Unicode" {
  expect standard("a".repeat(150) + each("’", "ĩ", "`", "\t")) == 3
  expect standard("a".repeat(150) + each("'", "é", "£", "\n")) == 1
}

test "an extended character and an emoji each count twice" {
  expect standard("€".repeat(80)) == 1 and standard("€".repeat(81)) == 2
  expect standard("🙂".repeat(35)) == 1 and standard("🙂".repeat(36)) == 2
}

test "a character that doesn't fit moves whole to the next part" {
  expect standard("a".repeat(152) + "[" + "a".repeat(152)) == 3
  expect standard("a".repeat(66) + "🙂" + "a".repeat(66)) == 3
}

test "other part sizes" {
  sizes = PartSizes { gsm: Capacity { single: 10, multi: 4 } }
  expect count_parts("a".repeat(10), sizes) == 1 and count_parts("a".repeat(13), sizes) == 4
}
