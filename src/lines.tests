import ./markup

const mac = Lens.shared(:mac_beta)

test "hidden text is passed whole in either direction, as far as the ends of the notes" {
  cells = markup.parse(`{linux|ab}c{linux|d}{windows|e}`)
  expect List.filled_by(6, at => hidden_start(cells, at, mac)) == [0, 0, 0, 3, 3, 3]
  expect List.filled_by(6, at => hidden_end(cells, at, mac)) == [2, 2, 2, 5, 5, 5]
}

test "only an LF that's shown starts a new line" {
  cells = markup.parse("a\n\{linux|b\n}c\n\{linux|d}")
  expect line_start(cells, 5, mac) == 2 and first_on_line(cells, 5, mac) == 4
  expect line_start(cells, 7, mac) == 6 and first_on_line(cells, 7, mac) is none
}
