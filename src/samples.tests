// Generated notes for tests. They use few characters and conditions, so that those often meet.
import ./audience { Audience }

// `readers` says who each condition holds for, in the order of `Audience.all`.
pub table Condition | spelling: Str     | readers: Str {
  mac               | "mac"             | "--xx--"
  beta              | "beta"            | "-x-x-x"
  not_mac           | "not mac"         | "xx--xx"
  mac_beta          | "mac beta"        | "---x--"
  mixed             | "stable, windows" | "xxx-x-"
  nobody            | "nobody"          | "------"
}

pub fn Condition.holds_for(self, audience: Audience) -> Bool { @readers[Int(audience)] == 'x' }

pub table Word | text: Str  | written: Str {
  letter       | "a"        | "a"
  letters      | "bcd "     | "bcd "
  line_break   | "\n"       | "\n"
  wide         | "語"       | "語"
  accented     | "e\u{301}" | "e\u{301}"
  special      | `{|\}`     | `\{|\\\}`
}

pub type Part = plain(Word) | passage(Condition, List<Part>)

pub fn written(parts: [Part]) -> Text {
  parts
    .map(part => match part {
      :plain(word) => Text(word.written)
      :passage(condition, inner) => "\{{condition.spelling}|{written(inner)}}"
    })
    .join("")
}

// Line breaks are common in these notes, so that conditions often cut across lines.
pub table Piece | text: Str {
  letter        | "a"
  other_letter  | "b"
  lf            | "\n"
  lf_line       | "c\n"
  cr_lf         | "\r\n"
  cr            | "\r"
}

pub data Run { piece: Piece, outer: Condition?, inner: Condition? }

fn inside(condition: Condition?, text: Str) -> Text {
  if condition is some(known) { "\{{known.spelling}|{text}}" } else { Text(text) }
}

pub fn notes_of(runs: [Run]) -> Text {
  runs.first_items(14).map(run => inside(run.outer, inside(run.inner, run.piece.text))).join("")
}
