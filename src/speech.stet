// Fits words into a budget. Every description is made here.
part proofs/speech

import ./tokens

// The smallest budget has room for one word and "and more", so each answer makes progress.
pub type Budget = Int where 3 <= it <= 10_000

pub type Word = Text where is_word(it)

pub data Speech { text: Text, words_said: Size }

// Says all of the words if they fit, and otherwise the first of them and then "and more". It stops
// at the last of the `pauses` that it can, each of which is a count of words.
pub fn fit(words: [Word], pauses: [Size], budget: Budget) -> Speech {
  claim word_count(result.text) <= budget

  // Nothing is left out needlessly, or without saying so.
  claim if words.size <= budget {
    result.words_said == words.size and result.text.bytes == spaced(words)
  } else {
    result.words_said == (pauses.last_where(count => 1 <= count <= budget - 2) else budget - 2)
      and is_cut_after(result.text, words[..result.words_said])
  }

  if words.size <= budget { return Speech { text: join(words), words_said: words.size } }

  room = budget - 2
  words_said = pauses.last_where(count => 1 <= count <= room) else room
  var text = join(words[..words_said])
  if not text.ends_with(",") and not text.ends_with(";") { text.push(',') }
  proof breaks_in_ending()
  text.add(" and more")
  Speech { text, words_said }
}

// Counts a new word at every kind of space and every ASCII control, so it never counts too few.
pub spec fn word_count(text: Str) -> Int { breaks_in(text.bytes) + 1 }

spec fn breaks_in(text: [u8]) -> Int {
  utf8_chars(text).count(point => point < ' ' or tokens.is_space_point(point))
}

fn is_word(text: Str) -> Bool {
  claim if result { breaks_in(text.bytes) == 0 }

  for c in text.chars {
    if c < ' ' or tokens.is_space(c) { return false }
  }

  not text.is_empty()
}

// The text is just these words, and then "and more".
pub spec fn is_cut_after(text: Str, words: [Word]) -> Bool {
  text.bytes == spaced(words) + " and more".bytes
    or text.bytes == spaced(words) + ", and more".bytes
}

pub spec fn spaced(words: [Word]) -> [u8] {
  last = words.last() else return []
  if words.size == 1 { last.bytes } else { spaced(words[..words.size - 1]) + [' '] + last.bytes }
}

fn join(words: [Word]) -> Text {
  claim result.bytes == spaced(words)
  claim word_count(result) == max(words.size, 1)

  var text = ""
  for at, word in words {
    invariant text.bytes == spaced(words[..at]) and word_count(text) == max(at, 1)

    proof breaks_add_up(text, [' '])
    if at > 0 { text.push(' ') }
    text.add(word)
  }

  text
}

// Splits text into words, at anything that a listener or a terminal could take for a break.
pub fn words_in(text: Str) -> List<Word> {
  var words = List<Word>(), word = ""
  for c in text.chars {
    if not tokens.is_space(c) and not c.is_unsafe_to_print() {
      word.push_char(c)
    } else if not word.is_empty() {
      // allow(slow-guard): the check is one more pass over the word
      words.push(replace(edit word, ""))
    }
  }

  if not word.is_empty() { words.push(word) }
  words
}
