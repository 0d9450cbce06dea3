// When an alphabet keeps its all caps.

part of ambiguity

// If the search finds a clash, some two sources really convert alike.
pub spec fn has_no_false_alarm(alphabet: Alphabet) -> Bool {
  alphabet.all_caps.is_empty()
    or (if find_clash(alphabet) returns some(_) { not is_one_to_one(alphabet) })
}

// The alphabet is the given one, less its all caps if that has clashes and every one is false. So
// one in which two texts really collide never loses them.
pub spec fn is_settled(alphabet: Alphabet, given: Alphabet) -> Bool {
  identical(alphabet.spellings, given.spellings)
    and if has_no_false_alarm(given) {
      identical(alphabet.all_caps, given.all_caps)
    } else {
      alphabet.all_caps.is_empty() and has_false_clash(given) and is_one_to_one(given)
    }
}
