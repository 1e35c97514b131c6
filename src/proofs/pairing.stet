// Lemmas for the claims in pairing.stet.
part of pairing

proof fn same_content(a: Line, b: Line) {
  claim (tokens.trim(a.text) == tokens.trim(b.text))
    == (content_of(a.text.bytes) == content_of(b.text.bytes))

  utf8_back(tokens.trim(a.text).bytes, tokens.trim(b.text).bytes)
}

// The second pass makes only pairs that the first one wanted. Two lines can't follow into one place
// unless those above them did, and no other line wanted the place of an uncontested one.
proof fn stays_one_to_one(
  replaced: [Line],
  written: [Line],
  wanted: [u32?],
  uncontested: [u32?],
  pairs: [u32?],
  count: Int,
) {
  require wanted.size == pairs.size, uncontested.size == pairs.size, 0 <= count <= pairs.size
  require pairs_followers(replaced, written, wanted)
  require is_followed(replaced, written, uncontested, pairs)
  require every from, pair in uncontested {
    if pair is some(to) { wanted[from] == pair and not is_listed_twice(wanted, to) }
  }

  claim every from in 0..count { pairs[from] is none or pairs[from] == wanted[from] }
  claim every a in 0..count {
    every b in 0..a { pairs[a] is none or pairs[a] != pairs[b] }
  }

  if count > 0 {
    stays_one_to_one(replaced, written, wanted, uncontested, pairs, count - 1)
  }
}
