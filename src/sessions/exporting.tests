// Exporting, quitting, and what an export may replace.
import file_details
import io
import system { FakeDisk }
import ../fixtures
import ../page { Page }
import ./desk {
  Desk, down, gazette_desk, left, question, repair, repaired_text, right, screen_after,
  unrepaired_text,
}

with Fs, Disk, FileInfo, FileControl = FakeDisk.new()

const page_source = "word 0 0 50 10 Wreck\nword 90 0 130 10 Soap\n"

fn contents(path: Path) -> List<u8>? {
  io.read(path) catch io.Error { reason: :missing, .. } { none }
}

// Whether any of the file's lines would open as a page by itself.
fn has_a_page_line(file: [u8]) -> Bool {
  file.utf8_lossy().lines().flat_map(line => line.split_in("\r")).any(line => {
    _ = Page.parse("\n{line}") catch _ { return false }
    true
  })
}

// What an export writes.

test "the export has the whole repaired page, even after a rewind" {
  var desk = Desk()
  expect desk.press(repair + left + "e").contains("Exported 15 words to out")
  expect Fs.files["out"] == repaired_text
  expect not desk.press(right).contains("Exported")
}

test "a word can't send control characters to the terminal, and is exported as it is" {
  page = fixtures.drawn("a\x1b[2Jb")
  var desk = Desk.of(page)

  expect desk.press("e").contains("a?[2Jb") and Fs.files["out"] == "a\x1b[2Jb\n"
}

test "a page that reaches the largest coordinates opens at the steepest slopes" {
  (far, near) = (1_000_000_000, 999_999_000)
  scan = Page.parse("""
    word -{far} -{far} -{near} {far} a
    word {near} -{far} {far} {far} b
    word -{far} -{far} -{near} -{near} c
    word {near} {near} {far} {far} d
    line 0 -{far} 0 {far}
    """)
  var desk = Desk.of(scan, slope: each(-3, 3))
  expect desk.press("e").contains("Exported 4 words")
}

test "an export asks about a blank line, and writes through a link" {
  io.save("notes", "\n")
  file_details.make_symlink("notes", "out")
  var desk = Desk.of(fixtures.listed("0 0 60 20 Wreck"))
  expect desk.press("e").contains(question)

  expect desk.press("y").lines()[23].starts_with("Exported 1 word to")
  expect file_details.link_target("out") == "notes" and Fs.files["notes"] == "Wreck\n"
}

// Quitting.

test "q quits at once if there's nothing to lose" {
  var desk = Desk()
  _ = desk.press(each("", repair + "e", repair + "u") + "q")
  expect desk.session.has_quit()
}

test "q asks first if there's a change that hasn't been exported" {
  var desk = Desk()
  expect desk.press(each(repair, repair + "eu") + "q").contains("haven't been exported")
  expect not desk.escape().contains("haven't been exported") and not desk.session.has_quit()
}

test "that question can export the change or discard it" {
  (key, is_saved) = each(("e", true), ("d", false))
  var desk = Desk()
  _ = desk.press(repair + "q" + key)
  expect desk.session.has_quit() and Fs.files.has("out") == is_saved
}

test "export and quit asks about a correction, and quits only once the file is written" {
  var desk = Desk()
  _ = desk.press("e")
  corrected = unrepaired_text + "Finis"
  io.save("out", corrected)
  expect desk.press(repair + "qe").contains(question)

  _ = desk.escape()
  expect desk.press("q").contains("haven't been exported")
  expect Fs.files["out"] == corrected and not desk.session.has_quit()

  _ = desk.press("ey")
  expect Fs.files["out"] == repaired_text and desk.session.has_quit()
}

// A disk that fails.

test "a failed export is reported, and loses neither the old file nor the repair" {
  Fs.files["out"] = copy "earlier".bytes
  Fs.free_bytes = 0
  var desk = Desk()
  expect desk.press(repair + "qey").contains("Not exported") and not desk.session.has_quit()
  expect Fs.files["out"] == "earlier" and desk.screen.app.has_unexported_changes()
}

test "however the disk fails, the screen says whether the export was saved" {
  (Fs.files["page"], Fs.files["out"]) = (copy "the words".bytes, copy "earlier".bytes)
  var desk = Desk(), screen = ""
  _ = desk.press(repair + "e")
  simulate(() => screen = desk.press("y"))

  expect Fs.files["page"] == "the words"
  if screen.contains("Exported 15 words") {
    expect Fs.files["out"] == repaired_text and not desk.screen.app.has_unexported_changes()
  } else {
    // A sync can fail after the new file has taken the old one's place.
    expect Fs.files["out"] == "earlier" or Fs.files["out"] == repaired_text
    expect screen.contains("Not exported") and desk.screen.app.has_unexported_changes()
  }
}

test "however the disk fails, other text isn't replaced without a yes" {
  Fs.files["out"] = copy "earlier".bytes
  var desk = Desk(), screen = ""
  simulate(() => screen = desk.press("e"))

  expect Fs.files["out"] == "earlier"
  expect screen.contains(question) != screen.contains("Not exported")
}

// Other text in OUT is replaced only after a yes.

test "a later session's export doesn't wipe out the repaired text" {
  _ = screen_after(repair + "eq")
  var desk = Desk()
  for key in ["e", "\r", "e", "Y", "n", "q", "d", " ", "\t", down, "?", "/"] {
    expect desk.press(key).contains(question) and Fs.files["out"] == repaired_text
  }

  expect desk.escape() == screen_after("") and Fs.files["out"] == repaired_text
  expect desk.press("ey").contains("Exported") and Fs.files["out"] == unrepaired_text
  expect desk.press(repair + "e").contains("Exported") and Fs.files["out"] == repaired_text
  expect not desk.session.has_quit()
}

test "e asks nothing if OUT is empty, or already has the text" {
  io.save("out", each("", unrepaired_text))
  expect screen_after("e").contains("Exported") and Fs.files["out"] == unrepaired_text
}

test "y does nothing unless it answers the question" {
  io.save("out", "my notes")
  _ = screen_after(each("y", repair + "qy", "?y"))
  expect Fs.files["out"] == "my notes"
}

test "text with no good word line is replaced after a yes" {
  io.save("out", "word came at 10\nline 1 2 3 40\n")
  var desk = Desk()
  expect desk.press("e").contains(question)
  expect desk.press("y").contains("Exported") and Fs.files["out"] == unrepaired_text
}

type Step =
  | export(says_yes: Bool)
  | repair_or_undo
  | start_again
  | remove_out
  | put_export(is_repaired: Bool)
  | add_to_out(List<u8>)
  | add_word_line

type Steps = List<Step> where it.size <= 24

fn text_for(is_repaired: Bool) -> List<u8> {
  concat([if is_repaired { repaired_text } else { unrepaired_text }])
}

test "over any sessions and edits, text that this run didn't write is replaced only after a yes" (
  steps: Steps,
) {
  run_as_written()
  var desk = Desk(), is_repaired = false, last_written = List<u8>()
  for step in steps + [Step.export(false)] {
    found = contents("out") else []
    match step {
      :export(_) if has_a_page_line(found) => {
        expect desk.press("e").contains("OUT holds a page") and contents("out") == found
      }
      :export(says_yes) => {
        text = text_for(is_repaired)
        asks = not found.is_empty() and found != text and found != last_written
        expect desk.press("e").contains(question) == asks
        if asks {
          expect contents("out") == found
          screen = if says_yes { desk.press("y") } else { desk.escape() }
          expect not screen.contains(question)
        }

        is_written = says_yes or not asks
        expect contents("out") == if is_written { text } else { found }
        if is_written { last_written = text }
      }
      :repair_or_undo => {
        _ = desk.press(if is_repaired { "u" + left } else { repair })
        is_repaired = not is_repaired
      }
      :start_again => (desk, is_repaired, last_written) = (Desk(), false, [])
      :remove_out => io.remove("out")
      :put_export(has_repair) => io.save("out", text_for(has_repair))
      :add_word_line => io.save("out", concat([found, "\nword 0 0 40 10 Corn\n"]))
      :add_to_out(more) => io.save("out", found + more)
    }
  }
}

// A page is never replaced.

test "the page isn't overwritten if OUT comes to lead to it during the session" {
  Fs.files["page"] = copy "the words".bytes
  var desk = Desk()
  _ = desk.press(repair)
  file_details.make_symlink("page", "out")

  expect desk.press(each("e", "qe")).contains("Not exported: OUT is the same file as PAGE")
  expect Fs.files["page"] == "the words"
  expect desk.screen.app.has_unexported_changes() and not desk.session.has_quit()
}

test "the page isn't overwritten if it's moved to OUT during the session" {
  io.save("page", page_source)
  var desk = Desk.of(Page.parse(page_source))
  io.rename("page", "out")

  expect desk.press("e").contains("Not exported") and Fs.files["out"] == page_source
}

test "a page that's moved to OUT while the question is open is still refused" {
  io.save("out", "my notes")
  io.save("page", page_source)
  var desk = Desk()
  expect desk.press(each("e", repair + "qe")).contains(question)
  io.rename("page", "out")

  screen = desk.press("y")
  expect screen.contains("Not exported: OUT holds a page") and not screen.contains(question)
  expect not desk.press("e").contains(question)
  expect Fs.files["out"] == page_source and not desk.session.has_quit()
}

test "a page with a bad line that's moved to OUT while the question is open is refused too" {
  damaged = fixtures.damaged_gazettes()[each(0..3)]
  io.save("out", "my notes")
  io.save("damaged", damaged)
  var desk = gazette_desk()
  expect desk.press("e").contains(question)
  io.rename("damaged", "out")

  expect desk.press("y").contains("Not exported: OUT holds a page")
  expect Fs.files["out"] == damaged and not desk.session.has_quit()
}

test "a file with a good word line is never replaced, whatever bytes are around that line" (
  above: List<u8>,
  below: List<u8>,
) {
  run_as_written()
  var desk = Desk()
  for ending in ["\n", "\r\n", "\r"] {
    for start in [concat([above, ending]), concat(["\u{feff}"])] {
      file = concat([start, "word 0 0 50 10 Wreck", ending, below])
      Fs.files["out"] = file
      expect desk.export_anyway().contains("OUT holds a page") and Fs.files["out"] == file
    }
  }
}

const other_source = "# Another page\nword 0 0 40 10 Corn\n"

// What someone else may do to the files while a session is open.
type Meddling = move_page | copy_page | link_page | remove_page | remove_out | put_page | put_text

fn Meddling.apply(self, other: [u8]) {
  match self {
    :move_page => io.rename("page", "out")
    :copy_page => io.copy_file("page", "out")
    :link_page => file_details.make_symlink("page", "out")
    :remove_page => io.remove("page")
    :remove_out => io.remove("out")
    :put_page => io.save("out", other_source)
    :put_text => io.save("out", concat(["Earlier text\n", other]))
  }
}

test "whatever is done to the files, an export replaces anything but a page" (
  meddlings: [Meddling; 4],
  other: List<u8>,
) {
  run_as_written()
  io.save("page", page_source)
  var desk = Desk.of(Page.parse(page_source))
  for meddling in meddlings {
    // A step may find its file missing, or its name taken.
    meddling.apply(other) catch io.Error { reason: :missing | :exists, .. } {}
    (page, out) = (contents("page"), contents("out"))
    is_kept = io.is_same_file("page", "out") or (out is some(had) and has_a_page_line(had))

    expect desk.export_anyway().contains(if is_kept { "Not exported" } else { "Exported 2 words" })
    expect contents("out") == if is_kept { out } else { copy "Wreck\n\nSoap\n".bytes }
    expect page is none or contents("page") == page
  }
}
