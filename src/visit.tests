fn visit_from(words: Str) -> Visit {
  record = Record {
    words: words.split(',').map(word => "{word}"),
    is_full: true,
    had_hint: true,
    best: 2,
  }

  Visit.new(Puzzle.numbered(1), record)
}

test "a recorded worm is cut just before its first bad word, and the stars and the hint stay" {
  (recorded, kept) = each(
    ("WHEEL,BEET,CURLY,NEAT", "WHEEL"),   // BEET isn't in this bank.
    ("WHEEL,WHEEL,CURLY,NEAT", "WHEEL"),  // The second WHEEL doesn't fit.
    ("WHEEL,CURLY,,NEAT", "WHEEL,CURLY"),
    ("WHEEL,CURLY,NÉ4T", "WHEEL,CURLY"),
    ("NEAT,WHEEL", ""),
    ("WHEEL,CURLY,NEAT,JAR", "WHEEL,CURLY,NEAT"),
  )

  record = visit_from(recorded).record()
  expect record.words.join(",") == kept and record.best == 2 and record.had_hint
  expect record.is_full == kept.ends_with("NEAT")
}

test "a worm that comes back can be taken back word by word" {
  var visit = visit_from("WHEEL,CURLY,NEAT")
  expect visit.stars() == 2
  for word in ["neat", "curly", "wheel"] { expect visit.take_back() == steering.word_of(word) }
  expect visit.take_back() is none and visit.best == 2
}
