// Types into the built program, PROGRAM, on a terminal of its own, and checks what it exports.
import exec
import io
import net
import settings
import tasks
import extra/tui

const gazette: [u8] = embed "../examples/gazette.page"

// Plays the program's output on `screen`, which is a terminal emulator, until that shows `text`.
fn wait_for(terminal: net.Conn, edit screen: tui.Pane, text: Str) {
  while not screen.frame(0).text().contains(text) {
    output = tasks.limit_waits(30s, () => terminal.next()) catch _ { none }
    _ = screen.push(output else panic("it didn't show {text}, but {screen.frame(0).text()}"))
  }
}

// Each step has some keys, and what the screen has to show after them. Returns the export.
fn export_after(page: [u8], steps: [(Str, Str)]) -> Text {
  io.save("page", page)
  program = settings.program("PROGRAM") else panic("PROGRAM isn't set")
  options = exec.Start {
    input: :terminal,
    output: :terminal,
    rows: 24,
    columns: 80,
    input_permit: exec.any_input(),
  }

  :started(child) = exec.start("{program} page out", options) else panic("it didn't start")
  terminal = Exec.stream(child, :input) else panic("it has no terminal")
  var screen = tui.Pane.new(80, 24, 0)
  wait_for(terminal, edit screen, "Cut 1 of")
  for (keys, shown) in steps {
    terminal.add(keys.bytes)
    wait_for(terminal, edit screen, shown)
  }

  // Read to the end, since it can't end while the terminal's buffer is full.
  terminal.add("eq".bytes)
  while tasks.limit_waits(30s, () => terminal.next()) is not none {}
  if not exec.wait_for_end(child) is :exited(0) { panic("it didn't end cleanly") }
  io.read_text("out")
}

// README.md's walk through the example.
fn repair_the_gazette() {
  text = export_after(gazette, [("n", "Cut 3 of 7"), ("\x1b[B\r", "✎ #3 vertical")])
  if not text.contains("clinging\nto the\n\nstump of the mizzen") { panic("not repaired: {text}") }
}

// The repaired text is still in OUT.
fn export_the_gazette_again() {
  text = export_after(gazette, [("e", "Replace the text in OUT?"), ("y", "Exported")])
  if text.contains("to the\n\nstump of the mizzen") { panic("not replaced: {text}") }
}

fn turned(x: Int, y: Int, degrees: F64) -> (Int, Int) {
  (sin, cos) = (degrees.to_radians().sin(), degrees.to_radians().cos())
  (nearest(F64(x) * cos - F64(y) * sin), nearest(F64(x) * sin + F64(y) * cos))
}

fn nearest(value: F64) -> Int { value.round().to_int() else panic("it's on the page") }

// Eight ruled columns of 40 articles, with 25,600 words, which is more than a broadsheet holds.
// The words are numbered in reading order, and listed in the opposite one. Returns the page's file,
// and its words in order.
fn broadsheet(degrees: F64) -> (Text, Text) {
  var entries = List<Text>(), expected = List<Text>()
  for column in 0..8 {
    left = column * 720
    ((x1, y1), (x2, y2)) = (turned(left - 15, 0, degrees), turned(left - 15, 11000, degrees))
    entries.push("line {x1} {y1} {x2} {y2}")
    var top = 0
    for _ in 0..40 {
      for line in 0..10 {
        for word in 0..8 {
          (x, y) = turned(left + word * 85 + line % 2 * 10, top, degrees)
          text = "w{expected.size}"
          entries.push("word {x} {y} {x + 78} {y + 20} {text}")
          expected.push(text)
        }

        top += 24
      }

      top += 30
    }
  }

  (entries.reversed().join("\n"), expected.join(" "))
}

fn read_a_broadsheet(degrees: F64) {
  (page, expected) = broadsheet(degrees)
  steps = [("\x1b[B\r", "✎ #1 vertical"), ("/w25599\r", "w25599"), ("z", "zoomed in")]
  io.remove("out")
  text = export_after(page, steps)
  if text.words().list().join(" ") != expected { panic("the words are out of order") }
}

// With a speck in every gutter, the page is cut into rows until each gutter has been chosen.
fn repair_a_speckled_broadsheet(degrees: F64) {
  (clean, expected) = broadsheet(degrees)
  specks = List.filled_by(7, gutter => {
    (x, y) = turned(gutter * 720 + 670, gutter * 1350 + 3, degrees)
    "\nword {x} {y} {x + 62} {y + 10} ~"
  })

  io.remove("out")
  keys = "g\r".repeat(6) + "g"
  steps = [("g", "1 word in its way: ~"), ("\r", "✎ #1 vertical"), (keys[..], "No blocked gutter")]
  text = export_after(clean + specks.join(""), steps)
  if text.count("~") != 7 { panic("a speck was lost or repeated") }
  if text.words().filter(word => word != "~").join(" ") != expected {
    panic("the words are out of order")
  }
}

// Each repair is ten rows up in Regions from the last, and takes the next choice in Gaps. They're
// all within columns, so the text is the same whichever gutter is cut first.
fn keep_fifty_repairs() {
  (page, _) = broadsheet(0.0)
  repairs = "\t\x1b[F\r" + "\t\x1b[5~\r\x1b[B\r".repeat(50)
  change = "\t\x1b[H\r\x1b[B\r"
  io.remove("out")
  repaired = export_after(page, [("{repairs}e"[..], "Exported")])
  io.remove("out")
  changed = export_after(page, [("{repairs}{change}"[..], "Repairs carried over: 50 of 50")])
  if changed != repaired { panic("a repair was lost") }
}

// 2,560 entries in eight columns, each with an initial's word, a brace, a blank and spaced dots.
fn read_a_page_of_lists() {
  entry = [
    (0, 0, 85, 45, "THE"),
    (95, 0, 175, 20, "barque"),
    (180, 0, 190, 45, "}"),
    (195, 22, 255, 24, "____"),
    (45, 25, 175, 45, "struck"),
    (195, 42, 198, 45, "."),
    (208, 42, 211, 45, "."),
    (221, 42, 224, 45, "."),
    (234, 42, 237, 45, "."),
    (247, 25, 277, 45, "4d."),
  ]

  var page = ""
  for number in 0..2560 {
    (x, y) = (number / 320 * 330, number % 320 * 50)
    for (left, top, right, bottom, text) in entry {
      page.add("word {x + left} {y + top} {x + right} {y + bottom} {text}\n")
    }
  }

  io.remove("out")
  column = "THE barque } ____\nstruck . . . . 4d.\n".repeat(320)
  if export_after(page, []) != List.filled(8, column).join("\n") { panic("a list was scrambled") }
}

fn main() {
  repair_the_gazette()
  export_the_gazette_again()
  keep_fifty_repairs()
  read_a_page_of_lists()
  for degrees in [0.0, -1.7] {
    read_a_broadsheet(degrees)
    repair_a_speckled_broadsheet(degrees)
  }
}
