import ./markup
import ./model
import ./samples { Run, notes_of }

fn entries_of(notes: Str) -> List<Text> {
  cells = markup.parse(notes)
  found = edges(cells)
  List.filled_by(found.size - 1, i => markup.format(cells[found[i]..found[i + 1]]))
}

test "an entry is a line of All text" {
  expect entries_of("") == []
  expect entries_of("a\n\n\{mac|b\n}c") == ["a\n", "\n", "\{mac|b\n}", "c"]
}

test "lines that share a line of some export are one entry, with any between" {
  expect entries_of("a\{mac|\n}b\n") == ["a\{mac|\n}b\n"]
  expect entries_of("a\{mac|\nb\n}c\nd") == ["a\{mac|\nb\n}c\n", "d"]
}

test "sharing just a line break doesn't join two lines" {
  end = each("\n", "\r\n")
  expect entries_of("- A\{mac|{end}- B}{end}") == ["- A\{mac|{end}}", "\{mac|- B}{end}"]
}

test "the entries are those of the model" (runs: List<Run>) {
  cells = markup.parse(notes_of(runs))
  found = edges(cells)
  expect List.filled_by(cells.size, at => Int(index_at(found, at))) == model.entry_numbers(cells)
  expect found.last() == cells.size
}

fn taken_text(notes: Str, viewer: Audience, start: Size, end: Size) -> Text? {
  cells = markup.parse(notes)
  span = (try taken(cells, Span { start, end }, end, :shared(viewer))).span()
  markup.format(cells[span.start..span.end])
}

test "the cursor's line in this view chooses the entry, wherever its line break is" {
  notes = "A\{mac|\nB}\n\{linux|C\n}"
  expect taken_text(notes, :windows_beta, 3, 3) == "A\{mac|\n}"
  expect taken_text(notes, :mac_beta, 3, 3) == "\{mac|B}\n"
  expect taken_text(notes, :mac_beta, 4, 4) is none
}

test "a selection takes the entries of its shown text, and any hidden ones between" {
  notes = "1\n\{linux|2\n}3\n\{linux|4\n}5\n"
  expect taken_text(notes, :mac_beta, 1, 8) == "1\n\{linux|2\n}3\n"
  expect taken_text(notes, :mac_beta, 6, 8) == "5\n"
}
