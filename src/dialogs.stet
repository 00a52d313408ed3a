// The boxes that ask the writer something. While one is open, it gets all the keys.
import extra/term_ui as ui
import extra/tui { Event, Style }
import ./app { App, Area, Dialog }
import ./fields { Fields }
import ./glyphs
import ./keys
import ./picker { Picker }

pub fn show(edit app: App, dialog: Dialog) {
  match dialog {
    :confirm_quit => confirm_quit(edit app)
    :confirm_overwrite(then_quit) => confirm_overwrite(edit app, then_quit)
    :help => help(edit app)
    :pick(choice) => pick_condition(edit app, choice)
    :replace(_, area) => replace_all(edit app, area)
  }
}

// Gets each event in a box before its shortcuts do, even the Enter that closes it. A dialog's
// typing is dealt with here too, since each further handler would run the view once more for every
// key.
fn handle(edit app: App, event: Event) -> Bool {
  if keys.take_lf_after_cr(edit app, event) { return true }

  if edit app.dialog is some(:pick(choice)) { return choice.handle(event) }
  if edit app.dialog is some(:replace(typed, _)) { return typed.handle(event, app.clipboard) }
  false
}

// Draws a dialog, which closes when `content` returns true or the writer cancels.
fn box(edit app: App, title: Str, is_wide: Bool = false, content: fn(edit App) -> Bool) {
  ui.dialog(title, title, width: :fixed(if is_wide { 78 } else { 66 }), () => {
    ui.on_event(event => handle(edit app, event))
    is_done = content(edit app)
    is_canceled = ui.is_pressed(:escape, help: "back") or ui.is_pressed(:char('c'), mods: :ctrl)
    if is_done or is_canceled { app.dialog = none }
    ui.label("")
    ui.key_help()
  })
}

// Draws a question that the writer may not expect, so that she types on. Its answers have to be
// keys that don't type, delete or move in the text.
fn question(edit app: App, title: Str, content: fn(edit App) -> Bool) {
  box(edit app, title, (edit current) => {
    drop_undo_key()
    content(edit current)
  })
}

// She means to undo, and left alone, this key would suspend the program.
fn drop_undo_key() { _ = ui.is_pressed(:char('z'), mods: :ctrl) }

fn confirm_quit(edit app: App) {
  question(edit app, "Unsaved changes", (edit current) => {
    ui.text("{current.file_name} has changes that aren't saved.")
    if ui.is_pressed(:char('s'), mods: :ctrl, help: "save and quit") {
      current.request = :save(then_quit: true)
    }

    if ui.is_pressed(:char('d'), mods: :ctrl, help: "discard them") { current.has_quit = true }
    current.request is not none
  })
}

fn confirm_overwrite(edit app: App, then_quit: Bool) {
  question(edit app, "Changed elsewhere", (edit current) => {
    ui.text("Another program has changed {current.file_name}. Saving would replace its changes.")
    if ui.is_pressed(:char('w'), mods: :ctrl, help: "write over it") {
      current.request = :overwrite(then_quit)
    }

    current.request is not none
  })
}

fn pick_condition(edit app: App, choice: Picker) {
  is_new = choice.target is not :current_passage
  title = if is_new { "Who is this passage for?" } else { "Change who this passage is for" }

  // A line about hidden text mustn't wrap, or "linux beta" could be read as "linux".
  box(edit app, title, is_wide: choice.target is not :new_passage, (edit current) => {
    is_accepted = picker.show(choice)
    if is_accepted { current.finish_tag(choice) }
    is_accepted
  })
}

fn replace_all(edit app: App, area: Area) {
  box(edit app, "Replace throughout this view", (edit current) => {
    drop_undo_key()
    some(:replace(typed, _)) = edit current.dialog else panic("this is the dialog that's open")
    if not fields.show(edit typed) { return false }

    Fields { find, new_text, .. } = copy typed
    current.replace_all(find, new_text, area)
    true
  })
}

fn help(edit app: App) {
  box(edit app, "Keys (^ means Ctrl)", (edit _) => {
    for (key, meaning) in keys.help {
      ui.row(() => {
        ui.label(key, style: Style { bold: true }, width: :fixed(16))
        ui.label(meaning)
      })
    }

    ui.label("")
    ui.text(
      "{glyphs.tick} marks hidden text. Cyan text goes to some audiences, magenta to one, and red to nobody."
    )
    ui.is_pressed(:enter) or ui.is_pressed(:function(1))
  })
}
