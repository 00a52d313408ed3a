// The two rows below the text, which say who will receive the next words and why.
import extra/term_ui as ui
import extra/tui { Run, Style }
import ./audience { Audience, Audiences, Platform }
import ./editor { Editor }
import ./lines { hidden_end }

const lit = Style { color: :green, bold: true }
const unlit = Style { dim: true }

// Each audience has a lamp. Their shapes differ, so the strip works without color.
fn lamps(recipients: Audiences, is_brief: Bool) -> List<Run> {
  var runs = List<Run>()
  for platform in Platform.all {
    runs.push(Run {
      text: if is_brief { " {platform.title.first_bytes(3)}" } else { "  {platform.title}" },
    })

    for audience in Audience.all.filter(audience => audience.platform == platform) {
      channel = if is_brief { audience.channel.name.first_bytes(1) } else { audience.channel.name }
      runs.push(
        if recipients.has(audience) {
          Run { text: " ●{channel}", style: lit }
        } else {
          Run { text: " ○{channel}", style: unlit }
        }
      )
    }
  }

  runs
}

pub fn show(recipients: Audiences) {
  ui.with_size(height: :fixed(1), (columns, _) => {
    full = [Run { text: " Typing for", style: Style { bold: true } }]
      + lamps(recipients, is_brief: false)
    fits = full.sum(run => tui.display_width(run.text)) <= columns
    ui.styled_text(if fits { full } else { lamps(recipients, is_brief: true) }, wraps: false)
  })
}

// Says which passages the caret is in, and what's hidden if it's on a tick.
pub fn describe_place(editor: Editor, max_chars: Size) -> Text {
  path = editor.typing_nesting().spelling()
  place = if path.is_empty() { "In no passage" } else { "In {path}" }
  end = hidden_end(editor.cells, editor.caret.at, editor.lens())
  if end == editor.caret.at { return place }

  var hidden = ""
  for cell in editor.cells[editor.caret.at..end].first_items(max_chars) {
    hidden.push_char(if cell.char == '\n' { '↵' } else { cell.char })
  }

  "{place}. Hidden here: {hidden.replace("\r", "")}"
}
