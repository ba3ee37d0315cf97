// These tests run the real main on a fake terminal. Time is simulated, so waiting takes no time.
import file_details
import sockets { FakeSignals }
import system { FakeDisk, FakeEnv, FakeLog, FakeStdin, FakeStdout }
import tasks
import unix { FakeTerminal }
import ./helpers { details }
import /test/keystrokes { quit, save }

fn disk_with_file() -> FakeDisk {
  var disk = FakeDisk.new()
  disk.write_file("etc/a.bin", "abc")
  disk.write_file("a.layout", "first u8")
  disk
}

with Env = FakeEnv { vars: Map(), arguments: ["etc/a.bin", "a.layout"] },
  Fs, Disk, FileInfo, FileControl = disk_with_file(),
  Log = FakeLog.new(),
  Signals = FakeSignals.new(),
  Stdin = FakeStdin { input: [], stays_open: true },
  Stdout, Console = FakeStdout.new(),
  Terminal = FakeTerminal.new()

test "Ctrl-Q quits, and the terminal is put back" {
  // If the key were lost, the program would rightly keep running.
  run_as_written()
  Stdin.after(1s, quit)
  expect main() == 0 and Terminal.mode is :normal
  expect Stdout.out.contains("a.bin")
}

test "the end of the input isn't a success, and saves nothing"
    with Stdin = FakeStdin { input: copy "78".bytes } {
  run_as_written()
  expect main() == 130 and Fs.files["etc/a.bin"] == "abc"
}

test "the terminal is put back after SIGTERM" {
  run_as_written()  // If the signal were lost, the program would rightly keep running.
  Signals.after(1s, :term)
  _ = main()
  expect Terminal.mode is :normal and Signals.exit_signal == :term
}

test "a save that a signal interrupts still writes the file's list" {
  signal: unix.SignalKind = each(:hup, :term)
  simulate(only: [], () => {
    Stdin.after(1s, "78{save}")
    Signals.after(1s, signal)
    _ = main()
  })

  expect (Fs.files["etc/a.bin"] == "xbc") == Fs.files.has("a.bin.changes")
}

test "it says so if there's no terminal" {
  Terminal.attached = false
  expect main() == 1 and Log.lines.any(line => line.contains("can't use the terminal"))
}

test "it says so if the file is missing" {
  Env.arguments[0] = "b.bin"
  expect main() == 1 and Log.lines == [`patchgrid: "b.bin": no such file or folder`]
}

test "saving writes the file and its list" {
  run_as_written()
  Stdin.after(1s, "78{save}{quit}")
  expect main() == 0 and Fs.files["etc/a.bin"] == "xbc"
  expect Fs.files["a.bin.changes"] == "# offset old new\n0x00000000 61 78\n"
}

test "saving with no edits writes nothing" {
  run_as_written()
  Stdin.after(1s, "{save}{quit}")
  expect main() == 0 and not Fs.files.has("a.bin.changes")
}

test "a list that can't be saved is printed at the end" {
  run_as_written()
  Env.arguments.push("--changes=missing/list")
  Stdin.after(1s, "78{save}")
  Stdin.after(2s, "{quit}y")
  expect main() == 1 and Fs.files["etc/a.bin"] == "xbc"
  expect Stdout.out.contains("its list isn't") and Stdout.out.ends_with("0x00000000 61 78\n")
}

test "a list that can't be saved is still printed after a second save fails" {
  run_as_written()
  Env.arguments.push("--changes=missing/list")
  Stdin.after(1s, "78{save}")
  Stdin.after(3s, "79{save}")
  Stdin.after(4s, "{quit}y")
  exit_code = tasks.cancel_when(main, () => {
    _ = tasks.sleep(2s)
    Fs.free_bytes = 0
    _ = tasks.sleep(1m)
  })

  expect Fs.files["etc/a.bin"] == "xbc"
  expect exit_code == 1 and Stdout.out.ends_with("# offset old new\n0x00000000 61 78\n")
}

test "the list can't overwrite an input" {
  Env.arguments.push(each("--changes=etc/a.bin", "--changes=./a.layout"))
  expect main() == 1 and Log.lines == ["patchgrid: the list of changes would overwrite an input"]
}

test "a mistake in the layout is reported with its line" {
  Fs.write_file("a.layout", "\u{feff}a u8\r\na u8\r\n")
  expect main() == 1
  expect Log.lines == [`patchgrid: "a.layout": line 2: there's already a field named a`]
}

test "saving a flagged file asks first" {
  run_as_written()
  Fs.write_file("a.layout", each("n u8\na[n] u8", "n u8\na u8\ncheck u8 = sum a"))
  (answer, expected) = each(("y", "xbc"), ("n", "abc"))
  Stdin.after(1s, "78{save}")
  Stdin.after(2s, "{answer}{quit}y")
  expect main() == 0 and Stdout.out.contains("Save anyway?")
  expect Fs.files["etc/a.bin"] == expected.bytes
}

test "a folder is reported as one" {
  Env.arguments[0] = "etc"
  expect main() == 1 and Log.lines[0].contains("folder")
}

// Types an x over the first byte, saves, and quits even if the save was refused.
fn edit_and_save(answers: Str = "") -> u8 {
  run_as_written()
  Stdin.after(1s, "78{save}{answers}")
  Stdin.after(2s, "{quit}y")
  main()
}

test "a save through a link changes the file that it leads to, and keeps the link" {
  file_details.make_symlink("etc/a.bin", "near")
  file_details.make_symlink("near", "far")
  name = each("near", "far")
  Env.arguments[0] = name
  expect edit_and_save() == 0 and Fs.files["etc/a.bin"] == "xbc"
  expect file_details.link_target("near") == "etc/a.bin"
  expect file_details.link_target("far") == "near"
  expect Fs.files["{name}.changes"] == "# offset old new\n0x00000000 61 78\n"
}

test "the list can't overwrite the file through a link" {
  file_details.make_symlink("etc/a.bin", "a.bin.changes")
  expect main() == 1 and Log.lines == ["patchgrid: the list of changes would overwrite an input"]
}

test "a save keeps the file's permissions, owner and group, but not a set-id bit" {
  permissions = each(0o600, 0o640, 0o666, 0o755)
  file_details.chown("etc/a.bin", 1000, 50)
  (set_id_bit, answers) = each((0, ""), (0o2000, "y"), (0o4000, "y"))
  file_details.chmod("etc/a.bin", permissions + set_id_bit)
  expect edit_and_save(answers) == 0 and Fs.files["etc/a.bin"] == "xbc"

  saved = details("etc/a.bin")
  expect (saved.mode, saved.user, saved.group) == (permissions, 1000, 50)
}

test "the list doesn't show a private file's bytes to others" {
  (private, mode): (Path, Int) = each(("etc/a.bin", 0o600), ("etc", 0o700))
  file_details.chmod(private, mode)
  expect edit_and_save() == 0 and details("a.bin.changes").mode == 0o600
}

test "a list that's already there keeps its permissions" {
  io.save("a.bin.changes", "")
  file_details.chmod("a.bin.changes", 0o640)
  expect edit_and_save() == 0 and details("a.bin.changes").mode == 0o640
}

test "a save is refused if the user may not write the file or its folder" {
  (locked, mode): (Path, Int) = each(("etc/a.bin", 0o444), ("etc", 0o555))
  file_details.chmod(locked, mode)
  expect edit_and_save() == 0 and Stdout.out.contains("The save failed")
  expect Fs.files["etc/a.bin"] == "abc" and details(locked).mode == mode
  expect io.list_names("etc") == ["a.bin"] and not io.exists("a.bin.changes")
}
