// Rescues the unsaved notes when the interface ends or a signal comes.
//
// The rescue has a task of its own, and the interface only hears of a signal once it's over. If the
// terminal takes no output, the interface can be stuck drawing, and closing it would block every
// task.
import tasks
import ./app { App }
import ./document { Cell }
import ./storage

pub shared port Rescue = State { keep, begin, has_begun }

pub data State { unsaved: Frozen<List<Cell>>? = none, is_begun: Bool = false }

fn State.keep(edit self, take unsaved: Frozen<List<Cell>>?) { @unsaved = unsaved }

// Returns the notes that need rescuing.
fn State.begin(edit self) -> Frozen<List<Cell>>? {
  @is_begun = true
  @unsaved
}

fn State.has_begun(self) -> Bool { @is_begun }

const over = tasks.Notify.new()

// Runs the interface, whose view has to begin with `should_stop` and end with `keep_up_with`.
pub fn around(file_name: Str, interface: fn()) {
  // After a signal that has come already, the rescue would be over before anything waited for it.
  if tasks.is_canceled() { return }

  tasks.cancel_when(
    () => tasks.uncanceled(forever, () => tasks.cancel_on_wake(over, interface)),
    () => {
      _ = tasks.sleep(forever)  // This ends at a signal, or when the interface does.
      if Rescue.begin() is some(cells) { tasks.uncanceled(forever, () => write(file_name, cells)) }
      over.wake_all()
    },
  )
}

// The event loop handles all the keys that it has read before it looks for a signal or a closed
// terminal, which can take minutes. So the view has to look between one key and the next.
pub fn should_stop() -> Bool {
  _ = tasks.yield_now()
  if Rescue.has_begun() { _ = tasks.sleep(forever) }  // This ends once the rescue is over.
  tasks.is_canceled() or not Terminal.is_terminal(:output)
}

// A writer who quits has either saved her changes or discarded them.
pub fn keep_up_with(app: App) {
  Rescue.keep(if app.editor.is_modified and not app.has_quit { app.editor.cells } else { none })
}

fn write(file_name: Str, cells: [Cell]) {
  name = storage.rescue(file_name, cells) catch e {
    return Log.line("variants: your unsaved changes couldn't be rescued: {e}")
  }

  Log.line("variants: your unsaved changes are in {name}")
}
