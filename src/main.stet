// variants FILE [--out FOLDER]
//
// Edits one set of release notes for several platforms and channels.
import cli
import io
import scan
import screen_io { ScreenIo }
import system { unquoted_line }
import terminal
import extra/term_ui as ui
import ./app { App }
import ./requests { Places }
import ./rescue { Rescue }
import ./storage
import ./view

// Edits release notes whose passages depend on the platform and the channel.
data Options {
  file: cli.File,
  out: cli.File?,  // the folder to export to (default: exports)
}

Options is cli.Cli { file as "FILE", out as "--out FOLDER" }

// How long the program has to finish after a signal such as SIGTERM.
const time_to_stop = 5s

fn open(file: cli.File) -> App {
  (before_slash, after_slash) = file.text().cut_last('/')
  App.new(after_slash else before_slash, storage.read(file.path()))
}

fn run_view(edit app: App, places: Places) {
  _ = ui.run(edit app, (edit draft, edit provider) => with ui.View = edit provider {
    if rescue.should_stop() { return ui.quit() }

    view.show(edit draft)
    requests.serve(edit draft, places)
    rescue.keep_up_with(draft)
    if draft.has_quit { ui.quit() }
  })
}

// Takes over the terminal, runs the view until it ends, and then puts the terminal back.
fn run_on_screen(edit app: App, places: Places) {
  file_name = copy app.file_name
  (_, received) = terminal.full_screen(time_to_stop, screen => {
    with ScreenIo = screen.io(), Rescue = rescue.State {} {
      rescue.around(file_name, () => run_view(edit app, places))
    }
  })

  // If a signal stopped the program, it exits by that signal once main has returned.
  if received is some(signal) { Signals.exit_with_signal(signal) }
}

fn main() -> u8 {
  options = cli.read<Options>("variants") catch e { return cli.report(e) }
  var app = open(options.file) catch e {
    return match e {
      io.Error(problem) => io.report(1, "variants: {problem}")
      scan.ParseError(problem) => {
        place = "{options.file.text()}:{problem.line}:{problem.column}"
        io.report(1, "variants: {unquoted_line(place)}: {unquoted_line(problem.message)}")
      }
    }
  }

  exports: Path = if options.out is some(folder) { folder.path() } else { "exports" }
  run_on_screen(edit app, Places { notes: options.file.path(), exports }) catch e {
    return io.report(1, "variants: can't use the terminal: {e}")
  }

  if app.has_quit { return 0 }

  130  // as a shell reports an interruption
}
