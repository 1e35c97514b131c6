// Lemmas for the claims in speech.stet.
part of speech

proof fn breaks_add_up(a: Str, b: [u8]) {
  claim breaks_in(a.bytes + b) == breaks_in(a.bytes) + breaks_in(b)
}

proof fn breaks_in_ending() {
  claim breaks_in([',']) == 0 and breaks_in(" and more".bytes) == 2
}
