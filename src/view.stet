// What the screen shows.
import extra/term_ui as ui
import extra/tui { Frame, Style }
import ./app { App, Area }
import ./audience { everyone, nobody }
import ./dialogs
import ./document { Span }
import ./glyphs { Glyph }
import ./keys
import ./strip

pub fn show(edit app: App) {
  title_bar(app)
  ui.column(height: :fill, padding: (1, 0), () => text_area(edit app))
  ui.separator()
  strip.show(app.editor.recipients())
  status_line(app)
  ui.label(" {keys.reminder}", style: Style { dim: true })
  if copy app.dialog is some(dialog) { dialogs.show(edit app, dialog) }
}

fn title_bar(app: App) {
  viewer = app.editor.viewer?.title() else "All text"
  is_restricted = app.editor.lens() is :restricted(_)
  style = Style { color: :white, background: if is_restricted { :magenta } else { :blue } }
  ui.row(gap: 2, padding: (1, 0), style: style, () => {
    ui.label("‹ {viewer} ›", style: Style { bold: true }, width: :fixed(18))
    ui.label(if is_restricted { "ONLY THIS VIEW" } else { "shared edits" }, width: :fixed(14))
    ui.label("{app.file_name}{if app.editor.is_modified { "*" } else { "" }}", width: :fill)
    if not app.editor.unseen.is_empty() {
      warning = " {app.editor.unseen.size.with_noun("passage", "passages")} for nobody (^N) "
      ui.label(warning, style: Style { background: :red, bold: true })
    }
  })
}

fn status_line(app: App) {
  if not app.notice.is_empty() {
    return ui.text(" {app.notice}", style: Style { color: :yellow })
  }

  ui.with_size(height: :fixed(1), (columns, _) => {
    ui.label(" {strip.describe_place(app.editor, columns)}")
  })
}

fn text_area(edit app: App) {
  ui.with_size((columns, rows) => {
    // Keys still work on a screen that's too small to show any text.
    area = Area { columns, rows: max(rows, 1) }
    ui.on_event(event => keys.handle(edit app, event, area))
    ui.canvas((edit frame) => draw_text(edit frame, app, area))
  })
}

fn draw_text(edit frame: Frame, app: App, area: Area) {
  window = app.window(area)
  for index, row in window.rows {
    var column = 0
    for glyph in row.glyphs {
      style = Style { ..style_of(glyph), reverse: is_selected(glyph, app.editor.selection()) }
      frame.put(column, index, glyph.text, style)
      column += glyph.width()
    }
  }

  frame.cursor = (window.column(), window.row)
}

// A tick is never shown as selected, because nothing that's done to a selection touches its text.
fn is_selected(glyph: Glyph, selection: Span?) -> Bool {
  span = selection else return false
  glyph.kind is :letter | :space | :line_break
    and span.start < glyph.end
    and glyph.caret.at < span.end
}

// The color of text says how many audiences receive it.
fn style_of(glyph: Glyph) -> Style {
  if glyph.kind is :tick { return Style { color: :yellow, bold: true } }

  reach = glyph.nesting.reach()
  if reach == nobody {
    return Style { color: :red, strike: glyph.kind is :letter | :space }
  }

  Style {
    color: if reach == everyone { :usual } else if reach.count() == 1 { :magenta } else { :cyan },
    dim: glyph.kind is :marker | :line_break,
  }
}
