// When a report of missing characters is exact.

part of problems

// The report has the characters that aren't known where they stand, each once and in order.
pub spec fn Missing.is_exact(self, text: [Char], is_known: pure fn(Int, Char) -> Bool) -> Bool {
  @characters.map(missing => Int(missing.position))
      == range_list(0, text.size).filter(at => not is_known(at, text[at]))
    and every missing in @characters { text.get(missing.position) == missing.character }
}

pub spec fn is_by_position(missing: Missing) -> Bool {
  missing.characters.sorted((a, b) => a.position < b.position)
}
