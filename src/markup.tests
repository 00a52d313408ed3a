import ./audience { Audience }
import ./document { export }
import ./samples { Part, written }

test "passages nest" {
  cells = parse(`Fixed {mac|Dock {beta|badge }}{not mac|taskbar }bugs.`)
  expect export(cells, :mac_beta) == "Fixed Dock badge bugs."
  expect export(cells, :mac_stable) == "Fixed Dock bugs."
  expect export(cells, :linux_beta) == "Fixed taskbar bugs."
}

test "a backslash escapes only braces and itself" {
  expect export(parse(`C:\Temp \{a|b\} \\ \`), :mac_beta) == `C:\Temp {a|b} \ \`
}

test "an empty passage is dropped, and neighbors with one condition are joined" {
  expect format(parse(`{mac|a}{beta|}{MAC|b}`)) == `{mac|ab}`
}

test "a mistake is reported where it is" {
  expect parse("a\nb}") fails scan.ParseError { line: 2, column: 2, .. }
  expect parse(`a{mac|{beta|b}`) fails scan.ParseError { line: 1, column: 2, .. }
  expect parse(`{mac}`) fails scan.ParseError { line: 1, column: 1, .. }
  expect parse(`{amiga|a}`) fails scan.ParseError { line: 1, column: 2, .. }
}

// A model that walks the tree, and enters only the passages that hold.
fn received(parts: [Part], audience: Audience) -> Text {
  parts
    .map(part => match part {
      :plain(word) => Text(word.text)
      :passage(condition, inner) => if condition.holds_for(audience) {
        received(inner, audience)
      } else {
        ""
      }
    })
    .join("")
}

test "each export is what a walk of the passages gives" (parts: List<Part>) {
  cells = parse(written(parts))
  for audience in Audience.all { expect export(cells, audience) == received(parts, audience) }
}

test "any notes read back as they were written" (cells: List<Cell>) {
  expect parse(format(cells)) == cells
}

test "nested notes read back as they were written" (parts: List<Part>) {
  cells = parse(written(parts))
  expect parse(format(cells)) == cells
}

test "any text is either read or refused" (text: Text) {
  cells = parse(text) catch _ { return }
  expect parse(format(cells)) == cells
}
