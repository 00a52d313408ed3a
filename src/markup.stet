// The file format: plain text, in which a passage is written {condition|text}. A backslash goes
// before a brace or a backslash that's meant literally.
import scan
import ./audience { Audiences, parse_condition }
import ./document { Cell }
import ./nesting { Nesting }

const condition_ends = ascii_set("|\{}\n")
const byte_order_mark = "\u{feff}"

fn is_special(char: Char) -> Bool { char is '{' | '}' | '\\' }

pub fn parse(text: Str) -> List<Cell> {
  var input = scan.new(text.trim_prefix(byte_order_mark))
  var cells = List<Cell>()
  var nesting = Nesting.outermost()
  var unclosed_offsets = List<Size>()
  loop {
    offset = input.offset()
    char = input.next() else break
    match char {
      '{' => {
        nesting = nesting.narrowed(parse_opening(edit input, offset))
        unclosed_offsets.push(offset)
      }
      '}' => {
        if unclosed_offsets.pop() is none {
          fail input.error_at(offset, `this } closes no passage (write \} for a plain brace)`)
        }

        nesting = nesting.outer(unclosed_offsets.size)
      }
      '\\' => cells.push(Cell { char: parse_escape(edit input), nesting })
      else => cells.push(Cell { char, nesting })
    }
  }

  if unclosed_offsets.last() is some(offset) {
    fail input.error_at(offset, "this passage is never closed")
  }

  cells
}

// Reads the condition and the bar that follow the brace at `offset`.
fn parse_opening(edit input: scan.Scanner, offset: Size) -> Audiences {
  spelling = input.eat_until_one_of(condition_ends)
  if not input.eat("|") {
    fail input.error_at(offset, `a passage begins like {mac| (write \{ for a plain brace)`)
  }

  parse_condition(spelling)
    else fail input.error_at(offset + 1, "expected a condition such as mac, beta or not linux beta")
}

// Before an ordinary character, a backslash stands for itself, as in a Windows path.
fn parse_escape(edit input: scan.Scanner) -> Char {
  if input.peek() is some(char) and is_special(char) {
    _ = input.next()
    return char
  }

  '\\'
}

pub fn opening(condition: Audiences) -> Text { "\{{condition.spelling()}|" }

pub const closing = "}"

pub fn format(cells: [Cell]) -> Text {
  var text = "", current = Nesting.outermost()
  for cell in cells {
    shared = current.shared_depth(cell.nesting)
    for _ in shared..current.depth() { text.add(closing) }
    for condition in cell.nesting.conditions[shared..] { text.add(opening(condition)) }
    if is_special(cell.char) { text.push('\\') }
    text.push_char(cell.char)
    current = cell.nesting
  }

  // If the notes themselves begin with this character, a second one is there for `parse` to drop.
  if text.starts_with(byte_order_mark) { text.insert(0, byte_order_mark) }
  text + closing.repeat(current.depth())
}
