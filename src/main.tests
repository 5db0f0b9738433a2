// These tests run the real main on a fake terminal. Time is simulated, so waiting takes no time.
import file_details
import sockets { FakeSignals }
import system { FakeDisk, FakeEnv, FakeLog, FakeStdin, FakeStdout }
import unix { FakeTerminal }

fn disk_with_page() -> FakeDisk {
  var disk = FakeDisk.new()
  disk.files["page"] = copy "word 0 0 50 10 Wreck\nword 90 0 130 10 Soap\n".bytes
  disk
}

with Env = FakeEnv { vars: Map(), arguments: ["page", "out"] },
  Fs, Disk, FileInfo, FileControl = disk_with_page(),
  Log = FakeLog.new(),
  Signals = FakeSignals.new(),
  Stdin = FakeStdin { input: [], stays_open: true },
  Stdout, Console = FakeStdout.new(),
  Terminal = FakeTerminal.new()

test "q quits, and the terminal is put back" {
  // If the q were lost, the program would rightly keep running.
  run_as_written()
  Stdin.after(2s, "q")
  expect main() == 0 and Terminal.mode is :normal
  expect Stdout.out.contains("2 words")
}

test "Ctrl-C isn't a success" {
  run_as_written()
  Stdin.after(1s, "\x03")
  expect main() == 130
}

test "the terminal is put back after SIGTERM" {
  run_as_written()  // If the signal were lost, the program would rightly keep running.
  Signals.after(1s, :term)
  _ = main()
  expect Terminal.mode is :normal and Signals.exit_signal == :term
}

test "it says so if there's no terminal" {
  Terminal.attached = false
  expect main() == 1 and Log.lines.any(line => line.contains("can't use the terminal"))
}

test "a page that's missing or damaged is reported" {
  run_as_written()
  Fs.files["page"] = copy "word 0 0 50 10 Wreck\nword 9 0 5 10 Soap\n".bytes
  expect main() == 1 and Log.lines[0].contains("line 2: a word's box needs LEFT < RIGHT")

  Env.arguments = ["absent", "out"]
  expect main() == 1 and Log.lines[1].contains("no such file")
}

test "e writes OUT" {
  run_as_written()
  Stdin.after(1s, "eq")
  expect main() == 0 and Fs.files["out"] == "Wreck\n\nSoap\n"
}

test "OUT can't be the page, under any name" {
  run_as_written()
  file_details.make_symlink("page", "link")
  Env.arguments = ["page", each("page", "./page", "link")]
  expect main() == 2 and Log.lines[0].contains("OUT is the same file as PAGE")
}
