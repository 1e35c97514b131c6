// Lemmas for the claims in describe.stet.
part of describe

proof fn count_splits(pauses: [Size], limit: Int) {
  require every later in 0..pauses.size {
    every earlier in 0..later { pauses[earlier] < pauses[later] }
  }

  claim every at, pause in pauses { (pause <= limit) == (at < pauses.count(one => one <= limit)) }
}
