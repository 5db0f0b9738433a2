// cutbycut [--slope DEGREES] PAGE OUT
//
// Steps through the splitting of a newspaper page into columns and articles.
import cli
import io
import screen_io { ScreenIo }
import terminal
import extra/term_ui as ui
import ./app { App }
import ./page { Page }
import ./page_file
import ./skew
import ./slope
import ./view

// Steps through the splitting of a newspaper page into columns and articles.
data Options {
  page: cli.File,     // the page's word boxes and printed lines
  out: cli.File,      // where the e key writes the text
  slope: SlopeText?,  // how far the text falls toward the right, from -3 to 3 (default: measured)
}

type SlopeText = Text
  where slope.parse(it) is not none, "has to be from -3 to 3, with at most two decimals"

Options is cli.Cli { page as "PAGE", out as "OUT", slope as "--slope DEGREES" }

// Nothing but an export ever writes a file, so its claims cover the whole program.
claim never uses files except [files.read, App.export]

// The session starts with the page in PAGE's file, straightened, and is told which file that is.
claim before run_on_screen(state) {
  any io.read_text(path, _) returned source {
    path == state.page_path
      and any Page.parse(_) returned scan {
        page_file.is_page_of(scan, page_file.lines_of(source))
          and app.is_session_of(state.app, scan)
      }
  }
}

// How long the program has to finish after a signal such as SIGTERM.
const time_to_stop = 5s

// Takes over the terminal, runs the view until it ends, and then puts the terminal back.
fn run_on_screen(edit state: view.Screen) -> ui.Ending {
  (ending, received) = terminal.full_screen(time_to_stop, screen => with ScreenIo = screen.io() {
    ui.run(
      edit state,
      ui.Options { uses_mouse: false },
      (edit draft, edit provider) => with ui.View = edit provider { view.show(edit draft) },
    )
  })

  // If a signal stopped the program, it exits by that signal once main has returned.
  if received is some(signal) { Signals.exit_with_signal(signal) }
  ending
}

fn main() -> u8 {
  options = cli.read<Options>("cutbycut") catch e { return cli.report(e) }
  (page_path, out) = (options.page.path(), options.out.path())
  source = io.read_text(page_path) catch e { return io.report(1, "cutbycut: {e}") }
  scan = Page.parse(source) catch e { return io.report(1, "cutbycut: {options.page}: {e}") }

  refusal = app.refusal_to_replace(out, page_path) catch e { return io.report(1, "cutbycut: {e}") }
  if refusal is some(reason) { return cli.report(cli.invalid("cutbycut", reason.message)) }

  given = if options.slope is some(text) { slope.parse(text) } else { none }
  var state = view.Screen.new(App.new(scan, given else skew.measure(scan.words)), page_path, out)
  ending = run_on_screen(edit state) catch e {
    return io.report(1, "cutbycut: can't use the terminal: {e}")
  }

  match ending {
    :quit => 0
    :interrupted => 130  // as a shell reports Ctrl-C
  }
}
