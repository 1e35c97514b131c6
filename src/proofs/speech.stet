// Lemmas for the claims in speech.stet.
part of speech

proof fn breaks_add_up(a: Str, b: [u8]) {
  claim breaks_in(a.bytes + b) == breaks_in(a.bytes) + breaks_in(b)

  utf8_chars_join(a.bytes, b)
}

proof fn breaks_in_ending() {
  claim breaks_in([',']) == 0 and breaks_in(" and more".bytes) == 2

  prove utf8_chars(" and more".bytes) == [32, 97, 110, 100, 32, 109, 111, 114, 101] by {
    unfold utf8_chars(" and more".bytes) 10
  }
}
