// These tests run the real main on a fake terminal. Time is simulated, so waiting takes no time.
import sockets { FakeSignals }
import system { FakeDisk, FakeEnv, FakeLog, FakeStdin, FakeStdout }
import unix { FakeTerminal }

fn disk_with_file() -> FakeDisk {
  var disk = FakeDisk.new()
  disk.write_file("etc/a.bin", "abc")
  disk.write_file("a.layout", "first u8")
  disk
}

with Env = FakeEnv { vars: Map(), arguments: ["etc/a.bin", "a.layout"] },
  Fs, Disk, FileInfo, FileControl = disk_with_file(),
  Log = FakeLog.new(),
  Signals = FakeSignals.new(),
  Stdin = FakeStdin { input: [], stays_open: true },
  Stdout, Console = FakeStdout.new(),
  Terminal = FakeTerminal.new()

test "Ctrl-Q quits, and the terminal is put back" {
  // If the key were lost, the program would rightly keep running.
  run_as_written()
  Stdin.after(1s, "\x11")
  expect main() == 0 and Terminal.mode is :normal
  expect Stdout.out.contains("a.bin")
}

test "the end of the input isn't a success, and saves nothing"
    with Stdin = FakeStdin { input: copy "78".bytes } {
  run_as_written()
  expect main() == 130 and Fs.files["etc/a.bin"] == "abc"
}

test "the terminal is put back after SIGTERM" {
  run_as_written()  // If the signal were lost, the program would rightly keep running.
  Signals.after(1s, :term)
  _ = main()
  expect Terminal.mode is :normal and Signals.exit_signal == :term
}

test "it says so if there's no terminal" {
  Terminal.attached = false
  expect main() == 1 and Log.lines.any(line => line.contains("can't use the terminal"))
}

test "it says so if the file is missing" {
  Env.arguments[0] = "b.bin"
  expect main() == 1 and Log.lines == [`patchgrid: "b.bin": no such file or folder`]
}

test "saving writes the file and its list" {
  run_as_written()
  Stdin.after(1s, "78\x13\x11")
  expect main() == 0 and Fs.files["etc/a.bin"] == "xbc"
  expect Fs.files["a.bin.changes"] == "# offset old new\n0x00000000 61 78\n"
}

test "saving with no edits writes nothing" {
  run_as_written()
  Stdin.after(1s, "\x13\x11")
  expect main() == 0 and not Fs.files.has("a.bin.changes")
}

test "a list that can't be saved is printed at the end" {
  run_as_written()
  Env.arguments.push("--changes=missing/list")
  Stdin.after(1s, "78\x13")
  Stdin.after(2s, "\x11y")
  expect main() == 1 and Fs.files["etc/a.bin"] == "xbc"
  expect Stdout.out.contains("its list isn't") and Stdout.out.ends_with("0x00000000 61 78\n")
}

test "the list can't overwrite an input" {
  Env.arguments.push(each("--changes=etc/a.bin", "--changes=./a.layout"))
  expect main() == 1 and Log.lines == ["patchgrid: the list of changes would overwrite an input"]
}

test "a mistake in the layout is reported with its line" {
  Fs.write_file("a.layout", "\u{feff}a u8\r\na u8\r\n")
  expect main() == 1
  expect Log.lines == [`patchgrid: "a.layout": line 2: there's already a field named a`]
}

test "saving a flagged file asks first" {
  run_as_written()
  Fs.write_file("a.layout", each("n u8\na[n] u8", "n u8\na u8\ncheck u8 = sum a"))
  (answer, expected) = each(("y", "xbc"), ("n", "abc"))
  Stdin.after(1s, "78\x13")
  Stdin.after(2s, "{answer}\x11y")
  expect main() == 0 and Stdout.out.contains("Save anyway?")
  expect Fs.files["etc/a.bin"] == expected.bytes
}

test "a folder is reported as one" {
  Env.arguments[0] = "etc"
  expect main() == 1 and Log.lines[0].contains("folder")
}
