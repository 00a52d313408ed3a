// Turns one line of the notes into the things that are drawn for it.
import unicode
import extra/tui
import ./caret { Caret, usual_caret }
import ./document { Cell, Span }
import ./lens { Lens }
import ./lines { hidden_end, hidden_start, line_start }
import ./markup
import ./nesting { Nesting }

pub const tick = "¦"

pub type Kind =
  // One character, as a reader would count them.
  | letter
  | space
  | line_break
  // Stands for a run of hidden text.
  | tick
  // The edge of a passage, when everything is shown.
  | marker
  // The place after the last character of the notes.
  | end

// `caret` is the place just before the glyph, and its cells run from there to `end`. `nesting` is
// that of its text, or of the passage that it marks.
pub data Glyph { kind: Kind, text: Text, caret: Caret, end: Size, nesting: Nesting }

pub fn Glyph.width(self) -> Size { tui.display_width(@text) }

pub fn Glyph.span(self) -> Span { Span { start: @caret.at, end: @end } }

spec fn next_start(glyphs: [Glyph], start: Int) -> Int {
  if glyphs.size == 0 { start } else { glyphs[glyphs.size - 1].end }
}

// The glyphs skip no cell from `start` on.
spec fn leaves_no_gap(glyphs: [Glyph], start: Int) -> Bool {
  every i in 0..glyphs.size {
    glyphs[i].caret.at <= if i == 0 { start } else { glyphs[i - 1].end }
  }
}

// Returns the glyphs of the line that has this position. The last is a line break, or the end.
pub fn line_at(cells: [Cell], position: Size, lens: Lens) -> List<Glyph> {
  claim leaves_no_gap(result, position)

  var at = line_start(cells, position, lens)
  var glyphs = List<Glyph>()
  loop {
    invariant leaves_no_gap(glyphs, position), at <= next_start(glyphs, position)

    if lens is :everything { add_markers(edit glyphs, cells, at) }
    if at == cells.size {
      glyphs.push(glyph(:end, " ", cells, Span { start: at, end: at }, lens))
    } else if lens.shows(cells[at].nesting) {
      add_text(edit glyphs, cells, at, lens)
    } else {
      hidden = Span { start: at, end: hidden_end(cells, at, lens) }
      glyphs.push(glyph(:tick, tick, cells, hidden, lens))
    }

    last = glyphs[glyphs.size - 1]
    if last.kind is :line_break | :end { return glyphs }
    at = last.end
  }
}

// Outside the notes, there are no conditions.
fn nesting_at(cells: [Cell], at: Int) -> Nesting { cells.get(at)?.nesting else Nesting.outermost() }

fn glyph(kind: Kind, text: Str, cells: [Cell], span: Span, lens: Lens) -> Glyph {
  claim result.caret.at == span.start, result.end == span.end

  nesting = nesting_at(cells, span.start)
  caret = match lens {
    :everything => Caret { at: span.start, nesting }
    else => usual_caret(cells, span.start, lens)
  }

  Glyph { kind, text, caret, end: span.end, nesting }
}

// Adds the edges of the passages that end and start at this position.
fn add_markers(edit glyphs: List<Glyph>, cells: [Cell], at: Size) {
  claim glyphs.size >= old glyphs.size, glyphs[..old glyphs.size] == old glyphs
  claim every i in old glyphs.size..glyphs.size { glyphs[i].caret.at == at and glyphs[i].end == at }

  (before, after) = (nesting_at(cells, at - 1), nesting_at(cells, at))
  shared = before.shared_depth(after)

  // At the start of a line, the line break above has already closed its passages.
  if not glyphs.is_empty() {
    for depth in reverse shared..before.depth() {
      nesting = before.outer(depth + 1)
      caret = Caret { at, nesting }
      glyphs.push(Glyph { kind: :marker, text: markup.closing, caret, end: at, nesting })
    }
  }

  for depth in shared..after.depth() {
    text = markup.opening(after.conditions[depth])
    caret = Caret { at, nesting: after.outer(depth) }
    glyphs.push(Glyph { kind: :marker, text, caret, end: at, nesting: after.outer(depth + 1) })
  }
}

// Adds the text from `start` until its conditions change or its line ends.
fn add_text(edit glyphs: List<Glyph>, cells: [Cell], start: Size, lens: Lens) {
  claim glyphs.size >= old glyphs.size, glyphs[..old glyphs.size] == old glyphs
  claim every i in old glyphs.size..glyphs.size {
    glyphs[i].caret.at == if i == old glyphs.size { start } else { glyphs[i - 1].end }
  }

  var text = ""
  for cell in cells[start..] {
    if cell.nesting != cells[start].nesting { break }
    text.push_char(cell.char)
    if cell.char == '\n' { break }
  }

  var at = start
  for cluster in unicode.graphemes(text) {
    span = Span { start: at, end: at + cluster.char_count() }
    glyphs.push(match cluster {
      "\n" | "\r\n" => glyph(:line_break, line_break_text(cells, span.end, lens), cells, span, lens)
      " " => glyph(:space, " ", cells, span, lens)
      "\t" => glyph(:space, "    ", cells, span, lens)
      // A plain brace mustn't pass for the edge of a passage.
      "\{" | "}" if lens is :everything => glyph(:letter, "\\{cluster}", cells, span, lens)
      // Even a character with no width needs a column for the cursor. An accent sits on the circle.
      _ if tui.display_width(cluster) == 0 => glyph(:letter, "◌{cluster}", cells, span, lens)
      else => glyph(:letter, cluster, cells, span, lens)
    })

    at = span.end
  }
}

// A passage that ends with a line break is closed on that line, and not at the start of the next.
fn line_break_text(cells: [Cell], end: Size, lens: Lens) -> Text {
  nesting = cells[end - 1].nesting
  closed = nesting.depth() - nesting.shared_depth(nesting_at(cells, end))
  if lens is :everything and closed > 0 { "↵" + markup.closing.repeat(closed) } else { " " }
}

// Returns the cells of the last character that's shown before this position.
pub fn character_before(cells: [Cell], at: Size, lens: Lens) -> Span? {
  end = hidden_start(cells, at, lens)
  if end == 0 { none } else { character_at(cells, end - 1, lens) }
}

// Returns the cells of the first character that's shown from this position on.
pub fn character_after(cells: [Cell], at: Size, lens: Lens) -> Span? {
  start = hidden_end(cells, at, lens)
  if start == cells.size { none } else { character_at(cells, start, lens) }
}

fn character_at(cells: [Cell], at: Size, lens: Lens) -> Span {
  claim result.start <= at < result.end

  line = line_at(cells, at, lens)
  index =
    line.find_where(glyph => at < glyph.end) else panic("a line has a glyph for each of its cells")
  line[index].span()
}
