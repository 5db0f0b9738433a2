// cutbycut PAGE
//
// Steps through the splitting of a newspaper page into columns and articles.
import cli
import io
import screen_io { ScreenIo }
import terminal
import extra/term_ui as ui
import ./app { App }
import ./page { Page }
import ./view

// Steps through the splitting of a newspaper page into columns and articles.
data Options {
  page: cli.File,  // the page's word boxes and printed lines
}

Options is cli.Cli { page as "PAGE" }

// How long the program has to finish after a signal such as SIGTERM.
const time_to_stop = 5s

// Takes over the terminal, runs the view until it ends, and then puts the terminal back.
fn run_on_screen(edit app: App) -> ui.Ending {
  (ending, received) = terminal.full_screen(time_to_stop, screen => with ScreenIo = screen.io() {
    ui.run(
      edit app,
      ui.Options { uses_mouse: false },
      (edit draft, edit provider) => with ui.View = edit provider { view.show(edit draft) },
    )
  })

  // If a signal stopped the program, it exits by that signal once main has returned.
  if received is some(signal) { Signals.exit_with_signal(signal) }
  ending
}

fn main() -> u8 {
  options = cli.read<Options>("cutbycut") catch e { return cli.report(e) }
  source = io.read_text(options.page.path()) catch e { return io.report(1, "cutbycut: {e}") }
  page = Page.parse(source) catch e { return io.report(1, "cutbycut: {options.page}: {e}") }

  var app = App.new(page)
  ending = run_on_screen(edit app) catch e {
    return io.report(1, "cutbycut: can't use the terminal: {e}")
  }

  match ending {
    :quit => 0
    :interrupted => 130  // as a shell reports Ctrl-C
  }
}
