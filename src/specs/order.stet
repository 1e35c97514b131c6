// The terms for the claims in order.stet.
part of order

// The lines in `from..to` that have handles are in the same order among the `later` ones, if
// they're there.
pub spec fn Order.is_kept(
  self,
  lines: [Line],
  structure: Structure,
  from: Int,
  to: Int,
  later: [Line],
) -> Bool {
  every b in max(from, 0)..min(to, lines.size) {
    every a in max(from, 0)..b {
      every new_a in 0..later.size {
        every new_b in 0..new_a {
          not (@has_handle(lines, structure, a)
            and @has_handle(lines, structure, b)
            and later[new_a].id == lines[a].id
            and later[new_b].id == lines[b].id)
        }
      }
    }
  }
}
