// These tests run the real main on a fake terminal. Time is simulated, so waiting takes no time.
import file_details
import sockets { FakeSignals }
import system { FakeDisk, FakeEnv, FakeLog, FakeStdin, FakeStdout }
import unix { FakeTerminal }
import ./fixtures { Sketch, askew, tall_columns, tall_columns_text, word_line }
import ./page { Word, WordText }
import ./typesetting { Layout, Tilt, tilted }

fn disk_with_page() -> FakeDisk {
  var disk = FakeDisk.new()
  disk.files["page"] = copy "word 0 0 50 10 Wreck\nword 90 0 130 10 Soap\n".bytes
  disk
}

with Env = FakeEnv { vars: Map(), arguments: ["page", "out"] },
  Fs, Disk, FileInfo, FileControl = disk_with_page(),
  Log = FakeLog.new(),
  Signals = FakeSignals.new(),
  Stdin = FakeStdin { input: [], stays_open: true },
  Stdout, Console = FakeStdout.new(),
  Terminal = FakeTerminal.new()

test "q quits, and the terminal is put back" {
  // If the q were lost, the program would rightly keep running.
  run_as_written()
  Stdin.after(2s, "q")
  expect main() == 0 and Terminal.mode is :normal
  expect Stdout.out.contains("2 words")
}

test "Ctrl-C isn't a success" {
  run_as_written()
  Stdin.after(1s, "\x03")
  expect main() == 130
}

test "the terminal is put back after SIGTERM" {
  run_as_written()  // If the signal were lost, the program would rightly keep running.
  Signals.after(1s, :term)
  _ = main()
  expect Terminal.mode is :normal and Signals.exit_signal == :term
}

test "it says so if there's no terminal" {
  Terminal.attached = false
  expect main() == 1 and Log.lines.any(line => line.contains("can't use the terminal"))
}

test "a page that's missing or damaged is reported" {
  run_as_written()
  Fs.files["page"] = copy "word 0 0 50 10 Wreck\nword 9 0 5 10 Soap\n".bytes
  expect main() == 1 and Log.lines[0].contains("line 2: a word's box needs LEFT < RIGHT")

  Env.arguments = ["absent", "out"]
  expect main() == 1 and Log.lines[1].contains("no such file")
}

test "e writes OUT" {
  run_as_written()
  Stdin.after(1s, "eq")
  expect main() == 0 and Fs.files["out"] == "Wreck\n\nSoap\n"
}

test "Ctrl-C quits while an export is asking, and leaves OUT" {
  run_as_written()
  Fs.files["out"] = copy "my notes".bytes
  Stdin.after(1s, "e")
  Stdin.after(2s, "\x03")
  expect main() == 130 and Stdout.out.contains("Replace") and Fs.files["out"] == "my notes"
}

test "a page with no words, or that isn't UTF-8, is refused and nothing is written" {
  run_as_written()
  (contents, message) = each(
    (copy "# empty".bytes, "the page has no words"),
    (concat(["word 0 0 9 9 caf", [0xe9]]), "UTF-8"),
  )
  Fs.files["page"] = contents
  expect main() == 1 and Log.lines[0].contains(message) and not Fs.files.has("out")
}

test "whatever words the file has, OUT has each of them once" (
  sketch: Sketch,
  texts: [WordText; 3],
  has_crlf: Bool,
) {
  run_as_written()
  var entries: List<Text> = ["\u{feff}# A page", ""], expected = List<Text>()
  for index, word in sketch.page().words {
    text = texts[index % texts.size]
    entries.push(word_line(Word { ..word, text }))
    expected.push(text)
  }

  Fs.files["page"] = entries.join(if has_crlf { "\r\n" } else { "\n" }).into_bytes()
  Stdin.after(1s, "\x1b[B\req")
  expect main() == 0
  expect Fs.files["out"].utf8_lossy().words().map(word => Text(word)).sorted() == expected.sorted()
}

test "OUT can't be the page, under any name" {
  run_as_written()
  file_details.make_symlink("page", "link")
  Env.arguments = ["page", each("page", "./page", "link")]
  expect main() == 2 and Log.lines[0].contains("OUT is the same file as PAGE")
}

test "OUT can't be another page, as when *.page matches two" {
  run_as_written()
  other = "word 0 0 40 10 Corn\n"
  Fs.files["out"] = copy other.bytes
  Stdin.after(1s, "eq")
  expect main() == 2 and Fs.files["out"] == other
}

test "OUT can't be a page that has a bad line" {
  run_as_written()
  damaged = fixtures.damaged_gazettes()[each(0..3)]
  Fs.files["out"] = damaged
  Stdin.after(1s, "eyq")
  expect main() == 2 and Fs.files["out"] == damaged
}

test "OUT can't be a word line whose text isn't UTF-8" {
  run_as_written()
  line = concat(["word 0 0 9 9 caf", [0xe9]])
  Fs.files["out"] = line
  Stdin.after(1s, "eyq")
  expect main() == 2 and Fs.files["out"] == line
}

// Opens a page of these words, exports it and quits.
fn run_and_export(words: [Word]) -> Text {
  source = fixtures.source(words)
  Fs.files["page"] = copy source.bytes
  Stdin.after(1s, "eq")
  expect main() == 0 and Fs.files["page"] == source
  Fs.files["out"].utf8_lossy()
}

test "columns that are half a degree askew are read one after the other" {
  run_as_written()
  expect run_and_export(askew(tall_columns().words, 0.5)) == tall_columns_text()
  expect Stdout.out.contains("Cut 1 of 1") and Stdout.out.contains("slope 0.50°")
}

test "any columns at any slope are exported as they were printed" (layout: Layout, tilt: Tilt) {
  run_as_written()
  printed = layout.printed()
  lines = printed.map(line => "{line.map(word => word.text).join(" ")}\n")
  expected = lines.chunks(layout.lines).map(column => column.join("")).join("\n")
  expect run_and_export(tilted(printed.flat_map(line => line), tilt)) == expected
}

test "--slope straightens the page, and is shown" {
  run_as_written()
  Env.arguments = ["page", "out", "--slope", "-0.5"]
  expect run_and_export(askew(tall_columns().words, -0.5)) == tall_columns_text()
  expect Stdout.out.contains("slope -0.50°")
}

test "--slope 0 leaves a page askew" {
  run_as_written()
  Env.arguments = ["--slope", "0", "page", "out"]
  expect not run_and_export(askew(tall_columns().words, -0.5)).contains("\n\n")
  expect Stdout.out.contains("Uncut block") and not Stdout.out.contains("slope")
}

test "a slope that's too steep, too exact or not a number is refused" {
  run_as_written()
  Env.arguments = ["page", "out", "--slope", each("3.01", "0.125", "steep")]
  expect main() == 2 and Log.lines[0].contains("from -3 to 3") and not Fs.files.has("out")
}
