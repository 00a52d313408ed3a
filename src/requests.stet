// Does the work with files that the writer has asked for.
import io
import ./app { App }
import ./editor { Editor }
import ./markup
import ./storage

pub data Places { notes: Path, exports: Path }

pub fn serve(edit app: App, places: Places) {
  // The notes only count as saved once they've been written to their own file.
  claim before Editor.mark_saved(editor) {
    storage.save(path: places.notes, text: markup.format(editor.cells)) returned _
  }

  match app.request.take() else return {
    :save(then_quit) => save(edit app, places, then_quit, overwrites: false)
    :overwrite(then_quit) => save(edit app, places, then_quit, overwrites: true)
    :export => export(edit app, places)
  }
}

fn save(edit app: App, places: Places, then_quit: Bool, overwrites: Bool) {
  text = markup.format(app.editor.cells)
  expected: Str? = if overwrites { none } else { app.saved_text.value }
  storage.save(places.notes, text, expected) catch e {
    match e {
      storage.ChangedElsewhere(_) => app.dialog = :confirm_overwrite(then_quit)
      io.Error(problem) => app.notice = "Not saved: {problem}"
    }

    return
  }

  app.saved_text = Frozen.of(text)
  app.editor.mark_saved()
  app.notice = "Saved."
  app.has_quit = then_quit
}

fn export(edit app: App, places: Places) {
  storage.export_all(places.exports, app.file_name, app.editor.cells) catch e {
    return app.notice.add("The export is incomplete: {e}")
  }

  app.notice = "Exported all six variants to {places.exports.display()}."
  unseen = app.editor.unseen.size
  if unseen > 0 {
    app.notice.add(" Nobody gets {unseen.with_noun("passage", "passages")} (^N).")
  }
}
