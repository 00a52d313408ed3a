// What each key does in the text.
import extra/term_ui as ui
import extra/tui { Event }
import ./app { App, Area }

// Returns false if the event means nothing here.
pub fn handle(edit app: App, event: Event, area: Area) -> Bool {
  match event {
    :key(:tab, :plain) => app.editor.cycle_view(1)
    :key(:tab, :shift) => app.editor.cycle_view(-1)
    :key(:char('q'), :ctrl) => ui.quit()
    else => return false
  }

  app.scroll_to_caret(area)
  true
}
