import ./audience { Audience }
import ./document { export }
import ./samples { Part, written }

fn all_glyphs(cells: [Cell], lens: Lens) -> List<Glyph> {
  var glyphs = line_at(cells, 0, lens)
  while glyphs.last() is some(last) and last.kind is :line_break {
    glyphs.append(line_at(cells, last.end, lens))
  }

  glyphs
}

fn drawn(notes: Str, lens: Lens) -> Text {
  all_glyphs(markup.parse(notes), lens).map(glyph => glyph.text).join("")
}

test "each run of hidden text is one tick" {
  expect drawn(`a{mac|b}{linux|c}d{beta|e{mac|f}}`, :shared(:windows_beta)) == "a¦de¦ "
  expect drawn("\{mac|a\nb\n}c", :shared(:windows_beta)) == "¦c "
}

test "when everything is shown, so are the conditions" {
  expect drawn(`a{mac|b{beta|c}}{linux|d}`, :everything) == `a{mac|b{beta|c}}{linux|d} `
  expect drawn("\{mac|a\nb\n}c", :everything) == `{mac|a b↵}c `
}

test "an accented letter, a joined emoji and CR LF are one glyph each" {
  glyphs = line_at(markup.parse("e\u{301}👩\u{200d}💻\r\nx"), 0, :everything)
  expect glyphs.map(glyph => glyph.end) == [2, 5, 7]
}

test "a view without its ticks is the export" (parts: List<Part>, audience: Audience) {
  cells = markup.parse(written(parts))
  shown = all_glyphs(cells, :shared(audience)).map(glyph => match glyph.kind {
    :letter | :space | :marker => glyph.text
    :line_break => "\n"
    :tick | :end => ""
  })

  expect shown.join("") == export(cells, audience)
}

test "the glyphs cover every cell once, and each has a shown caret" (
  cells: List<Cell>,
  lens: Lens,
) {
  var at = 0
  for glyph in all_glyphs(cells, lens) {
    expect glyph.caret.at == at and glyph.width() > 0 and lens.shows(glyph.caret.nesting)
    at = glyph.end
  }

  expect at == cells.size
}
