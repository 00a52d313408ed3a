// Slow models of entries and of replacing, written from the tickets' words.
import ./audience { Audience }
import ./document { Cell }

// A line of a view, as the positions of its cells.
pub data Line { text: List<Int>, ending: List<Int> }

pub fn Line.positions(self) -> List<Int> { @text + @ending }

pub fn lines(cells: [Cell], viewer: Audience?) -> List<Line> {
  var found = List<Line>(), text = List<Int>()
  for at, cell in cells {
    if viewer is some(audience) and not cell.nesting.reaches(audience) { continue }

    if cell.char != '\n' {
      text.push(at)
    } else {
      has_cr = text.last() is some(last) and cells[last].char == '\r'
      ending = text.split_off(if has_cr { text.size - 1 } else { text.size }) + [Int(at)]
      found.push(Line { text: replace(edit text, []), ending })
    }
  }

  if not text.is_empty() { found.push(Line { text, ending: [] }) }
  found
}

// A line of an export, and the number of its entry.
pub data Exported { text: Text, entry: Int }

pub fn exported(cells: [Cell], viewer: Audience?) -> List<Exported> {
  numbers = entry_numbers(cells)
  lines(cells, viewer).map(line => Exported {
    text: line.positions().map(at => "{cells[at].char}").join(""),
    entry: numbers[line.positions()[0]],
  })
}

pub fn is_shown(cell: Cell, viewer: Audience?) -> Bool {
  audience = viewer else return true
  cell.nesting.reaches(audience)
}

// Returns the numbers of the first and the last entry that a command takes.
pub fn taken(cells: [Cell], viewer: Audience?, anchor: Int, cursor: Int) -> (Int, Int)? {
  numbers = entry_numbers(cells)
  shown = lines(cells, viewer)
  selected = shown.filter(line => {
    line.positions().any(at => min(anchor, cursor) <= at < max(anchor, cursor))
  })

  if selected.first() is some(first) and selected.last() is some(last) {
    return (numbers[first.positions()[0]], numbers[last.positions()[0]])
  }

  line =
    try shown.first_where(line => line.ending.is_empty() or line.ending.any(at => at >= cursor))
  (numbers[line.positions()[0]], numbers[line.positions()[0]])
}

// Returns the first and the last of the entries that a move passes.
pub fn passed(cells: [Cell], viewer: Audience?, first: Int, last: Int, is_up: Bool) -> (Int, Int)? {
  in_view = exported(cells, viewer).map(line => line.entry)
  if is_up {
    return (try in_view.last_where(entry => entry < first), first - 1)
  }

  (last + 1, try in_view.first_where(entry => entry > last))
}

// Returns whether the audience receives hidden text in an entry, before the line break that ends
// it.
pub fn has_hidden_text(cells: [Cell], entry: Int, viewer: Audience?, audience: Audience) -> Bool {
  numbers = entry_numbers(cells)
  var text = List.filled_by(cells.size, at => Int(at)).filter(at => numbers[at] == entry)
  if text.last() is some(lf) and cells[lf].char == '\n' {
    _ = text.pop()
    if text.last() is some(cr)
        and cells[cr].char == '\r'
        and cells[lf].nesting.reach().has_all(cells[cr].nesting.reach()) {
      _ = text.pop()
    }
  }

  text.any(at => not is_shown(cells[at], viewer) and cells[at].nesting.reaches(audience))
}

// Returns the number of each cell's entry.
pub fn entry_numbers(cells: [Cell]) -> List<Int> {
  exported = Audience.all.flat_map(audience => lines(cells, audience))
  var numbers = List<Int>(), number = 0
  for at, cell in cells {
    numbers.push(number)
    is_joined = exported.any(line => line.text.any(i => i <= at) and line.text.any(i => i > at))
    if cell.char == '\n' and not is_joined { number += 1 }
  }

  numbers
}

pub fn reading(cells: [Cell], viewer: Audience?) -> Text {
  cells.filter(cell => is_shown(cell, viewer)).map(cell => "{cell.char}").join("")
}

// Returns the positions of each match's characters.
pub fn matches(cells: [Cell], viewer: Audience?, find: Str) -> List<List<Int>> {
  shown = List.filled_by(cells.size, at => Int(at)).filter(at => is_shown(cells[at], viewer))
  var found = List<List<Int>>(), next = 0
  while next < shown.size {
    candidate = shown[next..].first_items(find.char_count())
    is_match = candidate.map(at => cells[at].char) == find.char_list()
    if is_match { found.push(copy candidate) }
    next += if is_match { candidate.size } else { 1 }
  }

  found
}

pub fn is_skipped(cells: [Cell], found: [Int], is_restricted: Bool) -> Bool {
  has_tick = found[found.size - 1] - found[0] >= found.size
  (has_tick and not is_restricted) or found.any(at => cells[at].nesting != cells[found[0]].nesting)
}

// Returns what `reader` has once the matches in the viewer's view have been replaced.
pub fn replaced(
  cells: [Cell],
  viewer: Audience?,
  is_restricted: Bool,
  find: Str,
  new_text: Str,
  reader: Audience?,
) -> Text {
  taken_out = matches(cells, viewer, find)
    .filter(found => new_text != find and not is_skipped(cells, found, is_restricted))
  var text = ""
  for at, cell in cells {
    if not is_shown(cell, reader) { continue }

    if taken_out.any(found => found[0] == at) { text.add(new_text) }
    if not taken_out.any(found => found.has(at)) { text.push_char(cell.char) }
  }

  text
}

pub fn is_subsequence<T: Equal>(wanted: [T], items: [T]) -> Bool {
  var found = 0
  for item in items {
    if found < wanted.size and wanted[found] == item { found += 1 }
  }

  found == wanted.size
}
