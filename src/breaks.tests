import ./document { export }
import ./entries
import ./markup
import ./model
import ./samples { Run, notes_of }

// Returns the notes with all of their entries settled, and ⏎ for each line break.
fn all_settled(notes: Str, line_break: Str = "\n") -> Text {
  cells = markup.parse(notes.replace("⏎", line_break))
  markup.format(settled(cells, entries.edges(cells)).cells).replace(line_break, "⏎")
}

test "each entry gets the line breaks of its own lines" {
  expect all_settled(`- A{mac|⏎- B}⏎- C⏎`, each("\n", "\r\n")) == `- A⏎{mac|- B⏎}- C⏎`
}

test "entries that already have them are left as they are" {
  notes = each(`a{mac|⏎}b⏎c`, `{mac|a}⏎{nobody|b⏎}`, `{mac|a{everyone|⏎}}`, `a{nobody|⏎}`)
  expect all_settled(notes) == notes
  expect all_settled(`a{mac|⏎}`) == `a{mac|⏎}`
}

test "a line break that nobody needs is removed, unless it ends text that's for nobody" {
  expect all_settled(`a{mac|⏎}{not mac|⏎}b`) == `a⏎b`
  expect all_settled(`a{mac|⏎}{nobody|b}{not mac|⏎}c`) == `a⏎{nobody|b⏎}c`
}

test "a line break that was for nobody is retagged like any other" {
  expect all_settled(`a{nobody|b⏎}⏎`, each("\n", "\r\n")) == `a{nobody|b}⏎`
  expect all_settled("a\{nobody|b\r}\{mac|⏎}\{not mac|⏎}") == `a{nobody|b}⏎`
}

test "a line break is fetched from the middle of a later entry" {
  expect all_settled(`{beta|x}{stable|⏎a}{beta|⏎}b⏎`) == `{beta|x}⏎{stable|a}b⏎`
}

test "each line keeps its own kind of line break" {
  expect all_settled("A\{mac|\r\nB}\n") == "A\{mac|\r}⏎\{mac|B⏎}"
}

test "settling changes no export, and leaves each line in the entry that it belongs to" (
  runs: List<Run>,
) {
  cells = markup.parse(notes_of(runs))
  numbers = model.entry_numbers(cells)
  after = settled(cells, entries.edges(cells))
  for audience in Audience.all {
    expect export(after.cells, audience) == export(cells, audience)
    for number in 0..after.edges.size - 1 {
      own = model.lines(cells, audience).filter(line => numbers[line.positions()[0]] == number)
      expect export(after.cells[after.edges[number]..after.edges[number + 1]], audience).char_list()
        == own.flat_map(line => line.positions()).map(at => cells[at].char)
    }
  }
}
