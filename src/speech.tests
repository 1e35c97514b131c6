import ./samples { Space }

fn fitted(budget: Budget) -> Text {
  fit(words_in("second branch of the loop in total"), [2, 5, 7], budget).text
}

expect fitted(7) == "second branch of the loop in total"
expect fitted(each(4, 5, 6)) == "second branch, and more"
expect fitted(3) == "second, and more"
expect fit(words_in("a b; c d e"), [2], 4).text == "a b; and more"

expect words_in(" a\u{a0}b\u{2028}c\u{1b}d\t") == ["a", "b", "c", "d"]

expect words_in("a{each(Space.all).text}b") == ["a", "b"]

test "no kind of space hides a word from the budget" (
  text: Text,
  pauses: List<Size>,
  budget: Budget,
) {
  expect samples.words_of(fit(words_in(text), pauses, budget).text).size <= budget
}
