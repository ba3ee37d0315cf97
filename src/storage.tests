import file_details
import system { FakeDisk }
import tasks
import ./document { Document }

fn disk_with_file() -> FakeDisk {
  var disk = FakeDisk.new()
  disk.write_file("a.bin", "abc")
  disk
}

with Fs, Disk, FileInfo, FileControl = disk_with_file()

fn edited_to(text: Str) -> Frozen<Version> {
  var edited = Document(copy "abc".bytes)
  edited.write(0, text) catch _ { panic("the text doesn't fit") }
  edited.current
}

fn opened() -> Storage { Storage("a.bin", "a.changes", edited_to("abc")) }

test "the list has every change since the file was opened" {
  var storage = opened()
  storage.save(edited_to("xbc"))
  storage.save(edited_to("xbz"))
  expect io.read("a.bin") == "xbz" and not storage.needs_save(edited_to("xbz"))
  expect io.read("a.changes") == "# offset old new\n0x00000000 61 78\n0x00000002 63 7a\n"

  expect storage.needs_save(edited_to("abc"))
  storage.save(edited_to("abc"))
  expect io.read("a.bin") == "abc" and io.read("a.changes") == "# offset old new\n"
}

test "another program's change isn't overwritten" {
  var storage = opened()
  io.save("a.bin", "new")
  expect storage.save(edited_to("xbc")) fails :changed_by_another
  expect io.read("a.bin") == "new" and not io.exists("a.changes")

  io.remove("a.bin")
  expect storage.save(edited_to("xbc")) fails :changed_by_another
}

test "edits that couldn't be saved to a read-only file can be once it's writable" {
  var storage = opened()
  file_details.chmod("a.bin", 0o444)
  expect storage.save(edited_to("xbc")) fails :file_failed(io.Error { reason: :denied, .. })
  expect storage.needs_save(edited_to("xbc")) and storage.unwritten_list() is none

  file_details.chmod("a.bin", 0o644)
  storage.save(edited_to("xbc"))
  expect io.read("a.bin") == "xbc" and not storage.needs_save(edited_to("xbc"))
}

test "a link that now leads to other contents isn't followed to overwrite them" {
  io.save("b.bin", "new")
  file_details.make_symlink("b.bin", "link")
  var storage = Storage("link", "a.changes", edited_to("abc"))
  expect storage.save(edited_to("xbc")) fails :changed_by_another
  expect io.read("a.bin") == "abc" and io.read("b.bin") == "new"
}

test "another hard link keeps the old bytes" {
  file_details.make_hard_link("a.bin", "other")
  var storage = opened()
  storage.save(edited_to("xbc"))
  expect io.read("a.bin") == "xbc" and io.read("other") == "abc"
}

test "when two editors save at once, one wins and the other is told" {
  simulate(only: [], () => {
    winners = tasks.map(["xbc", "abz"], text => {
      var storage = opened()
      storage.save(edited_to(text)) catch :changed_by_another { return "" }
      "{text}"
    })

    winner = winners.join("")
    expect io.read("a.bin") == winner.bytes
    expect io.read_text("a.changes") == changes.listing(edited_to(winner).changes)
  })
}

test "a save that fails at any step can be tried again" {
  var storage = opened()
  Fs.failing_changes = [each(0..20)]
  storage.save(edited_to("xbc")) catch _ { expect storage.needs_save(edited_to("xbc")) }

  Fs.failing_changes = []
  storage.save(edited_to("abz"))
  expect io.read("a.bin") == "abz"
  expect io.read("a.changes") == "# offset old new\n0x00000002 63 7a\n"
}

// The list that the user has if the program ends now: the one that's printed, or else the saved
// one.
fn Storage.final_list(self) -> Text {
  if @unwritten_list() is some(printed) { return printed }
  if io.exists("a.changes") { io.read_text("a.changes") } else { changes.listing([]) }
}

// A save makes fewer changes to the disk than the largest of these, so some saves succeed.
type Step = Int where 0 <= it < 20
data Attempt { text: Int, failing_step: Step } where 0 <= text < 3

test "whichever saves fail, the user ends up with the list of what the file holds" (
  attempts: List<Attempt>,
) {
  var storage = opened()
  for attempt in attempts.first_items(6) {
    Fs.failing_changes = [attempt.failing_step]
    storage.save(edited_to(["xbc", "abz", "abc"][attempt.text])) catch _ {}
    Fs.failing_changes = []
    expect storage.final_list() == changes.listing(changes.between("abc", io.read("a.bin")))
  }
}

test "a changed file has its list even if the disk then can't be read" {
  var storage = opened()
  Fs.failing_calls = [each(0..80)] + List.filled(20, 0)
  storage.save(edited_to("xbc")) catch _ {}
  Fs.failing_calls = []
  expect io.read("a.bin") == "abc" or storage.final_list() == "# offset old new\n0x00000000 61 78\n"
}

test "a save goes on to its end in a task that's canceled" {
  var storage = opened()
  expect tasks.limit_waits(0s, () => storage.save(edited_to("xbc"))) succeeds
  expect io.read("a.bin") == "xbc"
  expect io.read("a.changes") == "# offset old new\n0x00000000 61 78\n"
}

test "a power cut leaves the old file or the new, and no list of changes that weren't made" {
  var storage = opened()
  Disk.power_loss_after = each(0..20)
  storage.save(edited_to("xbz")) catch _ {}
  Disk.restart(each(0..10))

  contents = io.read("a.bin")
  expect contents == "xbz" or (contents == "abc" and not io.exists("a.changes"))
  if not storage.needs_save(edited_to("xbz")) {
    expect contents == "xbz" and io.exists("a.changes")
  }
}
