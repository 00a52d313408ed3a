import ./markup

fn found_in(notes: Str) -> List<(Size, Size, Text)> {
  find(markup.parse(notes)).map(each => (each.span.start, each.span.end, each.nesting.spelling()))
}

test "a passage is unseen if it contradicts the ones around it" {
  expect found_in(`a{mac|b{windows|cd}e}`) == [(2, 4, "mac › windows")]
  expect found_in(`{mac|{beta|a}}{not mac|b}`) == []
}

test "three conditions can leave nobody, though any two leave someone" {
  expect found_in(`{not mac|{not linux|{not windows|a}}}`)
    == [(0, 1, "not mac › not linux › not windows")]
}

test "only the outermost is listed, and neighbors are listed separately" {
  expect found_in(`{nobody|{mac|a}b}{beta|{stable|c}}`)
    == [(0, 2, "nobody"), (2, 3, "beta › stable")]
}
