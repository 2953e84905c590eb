test wrap {
  "", :usual                         => [""]
  "Northern Illinois Gas", :usual    => ["Northern Illinois ", "Gas"]
  "Northern Illinois Gas", :enlarged => ["Northern ", "Illinois Gas"]
  "A WWWWWWWWWWWW B", :usual         => ["A ", "WWWWWWWWWW", "WW ", "B"]
}

test "a letter isn't parted from its accent" {
  letter = "W\u{301}"
  expect wrap(letter.repeat(11), :usual) == [letter.repeat(10), letter]
}

test "wrapping keeps every word, and no line is too wide" (words: List<Text>, size: FontSize) {
  text = words.join(" ")
  lines = wrap(text, size)
  expect lines.join("").words().list() == text.words().list()
  expect lines.all(
    line => width(line.trim(), size) <= line_width or unicode.grapheme_count(line.trim()) == 1
  )
}

test "a short name fits unless it would reach a neighbor in its lane, or an edge" {
  wide = Label { name: "W".repeat(14), marking: "", x: 78, lane: 0 }
  expect fit_on_one_line([copy wide, Label { ..wide, name: "Ann", x: 234 }], :usual, -64, 432)
  expect fit_on_one_line([copy wide, Label { ..wide, x: 234, lane: 1 }], :usual, -64, 432)
  expect not fit_on_one_line([copy wide, Label { ..wide, x: 234 }], :usual, -64, 432)
  expect not fit_on_one_line([Label { ..wide, name: "W".repeat(18) }], :enlarged, -64, 276)
}
