test "interruptions heat the rival, and finishing cools" {
  hot = Line { speaker: :rival, words: ["I"], is_cut_off: true }
  cool = Line { ..hot, is_cut_off: false }
  expect temper([hot, hot, hot]) == 3
  expect temper([hot, hot, hot, hot, hot, hot, cool]) == 2
  expect temper([cool, hot]) == 1
}
