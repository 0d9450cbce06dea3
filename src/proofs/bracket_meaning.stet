// Why reading a stretch and a passage at a time gets as far as any reading does.

part of bracket_meaning

pub proof fn cuts_at_brackets(foreign: Foreign, stretch: [Char], passage: [Char], rest: [Char]) {
  require not stretch.has(foreign.opening), not passage.has(foreign.closing)
  claim cut_of(foreign, enclosed(foreign, stretch, passage, rest)) == Cut { stretch, passage, rest }

  text = enclosed(foreign, stretch, passage, rest)
  prove text[stretch.size] == foreign.opening
  prove text.find_where(c => c == foreign.opening) == stretch.size
  inside = text[stretch.size + 1..]
  prove inside == passage + [foreign.closing] + rest
  prove inside[passage.size] == foreign.closing
  prove inside.find_where(c => c == foreign.closing) == passage.size
}

pub proof fn has_no_cut(book: Codebook, foreign: Foreign, text: [Char]) {
  require not text.has(foreign.opening)
  claim cut_of(foreign, text) is none
  claim is_restorable(book, foreign, text) == is_readable(book, text)
  claim original_of(book, foreign, text) == source_of(book, text)
}

// No reading gets past an opening bracket unless the stretch before it and its passage are sound.
proof fn gets_past(book: Codebook, foreign: Foreign, text: [Char], opening: Int, end: Int) {
  require begins_with_stretch(foreign, text, opening), opening < end <= text.size
  require is_restorable(book, foreign, text[..end])
  claim is_readable(book, text[..opening])
  claim any closing in opening + 1..end { closes_at(foreign, text, opening, closing) }

  prove text[..end][opening] == foreign.opening

  if cut_of(foreign, text[..end]) is some(cut) {
    prove text[cut.stretch.size] == foreign.opening
    prove cut.stretch.size == opening
    prove cut.stretch == text[..opening]
    prove cut.passage == text[opening + 1..opening + 1 + cut.passage.size]
    prove closes_at(foreign, text, opening, opening + 1 + cut.passage.size)
  }
}

// Reading stops in the first stretch if that's unreadable, or at its end if the passage is faulty.
pub proof fn stops_in_stretch(
  book: Codebook,
  foreign: Foreign,
  text: [Char],
  opening: Int,
  position: Int,
) {
  require begins_with_stretch(foreign, text, opening), reads_up_to(book, text[..opening], position)
  require not is_readable(book, text[..opening])
    or (opening < text.size
      and every closing in 0..text.size { not closes_at(foreign, text, opening, closing) })
  claim restores_up_to(book, foreign, text, position) and not is_restorable(book, foreign, text)

  prove every end in 0..=opening {
    is_restorable(book, foreign, text[..end]) == is_readable(book, text[..opening][..end])
  } by {
    has_no_cut(book, foreign, text[..end])
  }

  prove every end in opening + 1..=text.size { not is_restorable(book, foreign, text[..end]) } by {
    if is_restorable(book, foreign, text[..end]) { gets_past(book, foreign, text, opening, end) }
  }

  prove text[..text.size] == text
}

proof fn cuts_at(foreign: Foreign, text: [Char], opening: Int, closing: Int, end: Int) {
  require begins_with_stretch(foreign, text, opening), closes_at(foreign, text, opening, closing)
  require closing < end <= text.size
  claim cut_of(foreign, text[..end]) == Cut {
    stretch: text[..opening],
    passage: text[opening + 1..closing],
    rest: text[closing + 1..end],
  }

  prove text[..end]
    == enclosed(foreign, text[..opening], text[opening + 1..closing], text[closing + 1..end])

  cuts_at_brackets(foreign, text[..opening], text[opening + 1..closing], text[closing + 1..end])
}

// After a sound stretch and passage, the rest is read as a text of its own.
pub proof fn reads_on(book: Codebook, foreign: Foreign, text: [Char], opening: Int, closing: Int) {
  require begins_with_stretch(foreign, text, opening), closes_at(foreign, text, opening, closing)
  require is_readable(book, text[..opening])
  claim original_of(book, foreign, text)
    == source_of(book, text[..opening])
      + text[opening + 1..closing]
      + original_of(book, foreign, text[closing + 1..])
  claim resumes_at(book, foreign, text, closing + 1)

  prove every end in closing + 1..=text.size {
    is_restorable(book, foreign, text[..end])
      == is_restorable(book, foreign, text[closing + 1..end])
  } by {
    cuts_at(foreign, text, opening, closing, end)
  }

  cuts_at(foreign, text, opening, closing, text.size)
  prove text[..text.size] == text
}

pub proof fn resumes_later(book: Codebook, foreign: Foreign, text: [Char], at: Int, size: Int) {
  require resumes_at(book, foreign, text, at), resumes_at(book, foreign, text[at..], size)
  claim resumes_at(book, foreign, text, at + size)

  prove every end in at + size..=text.size {
    is_restorable(book, foreign, text[..end]) == is_restorable(book, foreign, text[at + size..end])
  } by {
    prove text[at..][..end - at] == text[at..end]
    prove text[at..][size..end - at] == text[at + size..end]
  }
}

pub proof fn stops_in_rest(book: Codebook, foreign: Foreign, text: [Char], at: Int, position: Int) {
  require resumes_at(book, foreign, text, at), restores_up_to(book, foreign, text[at..], position)
  claim restores_up_to(book, foreign, text, at + position)

  prove every end in at..=text.size {
    is_restorable(book, foreign, text[..end])
      == is_restorable(book, foreign, text[at..][..end - at])
  } by {
    prove text[at..][..end - at] == text[at..end]
  }
}

pub proof fn restorable_is_known(book: Codebook, foreign: Foreign, text: [Char]) {
  require every c: Char {
    if foreign.is_plain(c) { book.has_character(c) }
  }

  decreases text.size
  claim if is_restorable(book, foreign, text) {
    every c in text { book.has_character(c) or foreign.writes(c) }
  }

  if cut_of(foreign, text) is some(cut) {
    round_trip.readable_is_known(book, cut.stretch)
    restorable_is_known(book, foreign, cut.rest)
  } else {
    round_trip.readable_is_known(book, text)
  }
}
