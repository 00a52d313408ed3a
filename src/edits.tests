import ./document { cells_of, export }
import ./markup
import ./nesting { Nesting }

fn after_deleting_all(notes: Str, lens: Lens) -> Text {
  cells = markup.parse(notes)
  markup.format(deleted(cells, Span { start: 0, end: cells.size }, lens))
}

test "deleting across hidden text keeps it, with all of its conditions" {
  notes = `a{mac|b{beta|c}d}{linux|e}{nobody|f}g`
  expect after_deleting_all(notes, :shared(:mac_stable)) == `{mac|{beta|c}}{linux|e}{nobody|f}`
}

test "nothing is hidden when everything is shown" {
  expect after_deleting_all(`a{mac|b}{nobody|c}`, :everything) == ""
}

test "a restricted deletion keeps shared text for the others, and removes private text" {
  expect after_deleting_all(`a{mac|{beta|b}}{linux|c}`, :restricted(:mac_beta))
    == `{not mac beta|a}{linux|c}`
}

test "restricted text is tagged only if others would receive it" {
  expect markup.format(inserted([], 0, markup.parse(`a{mac|{beta|b}}`), :restricted(:mac_beta)))
    == `{mac beta|a}{mac|{beta|b}}`
}

test "a restricted replacement changes one export" (
  before: List<Cell>,
  replaced: List<Cell>,
  after: List<Cell>,
  viewer: Audience,
) {
  cells = before + replaced + after
  span = Span { start: before.size, end: before.size + replaced.size }
  lens = Lens.restricted(viewer)
  edited =
    inserted(deleted(cells, span, lens), span.start, cells_of("new", Nesting.outermost()), lens)
  for audience in Audience.all {
    middle = if audience == viewer { "new" } else { export(replaced, audience) }
    expect export(edited, audience) == export(before, audience) + middle + export(after, audience)
  }
}
