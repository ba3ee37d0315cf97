// The editor's state, and what the user can do to it. This module knows nothing about the screen.
part typing

import ./bits { Bits }
import ./document { Document, Refusal }
import ./layout { Choice, Kind, Shape }
import ./number { Format }
import ./placement { Row }
import ./storage { Storage }
import ./values

// The part of the screen that takes the keys.
pub type Pane = hex | text | fields

// What the last key led to, if that needs saying.
pub type Notice = info(Text) | error(Text)

// Something that the user has to confirm. A save asks about each of its warnings in turn.
pub type Question = quit_unsaved | save_despite(warning: Text, later: List<Text>)

pub fn Question.wording(self) -> Text {
  match self {
    :quit_unsaved => "Quit without saving? (y/n)"
    :save_despite(warning, _) => "Save anyway? (y/n) {warning}"
  }
}

// A line that the user is typing.
pub data Prompt { purpose: Purpose, text: Text = "" }

pub type Purpose = go_to | set(Target)

// The value that a prompt sets.
pub data Target { name: Text, at: Size, shape: Shape, choices: List<Choice> }

pub type App {
  pub readonly file_name: Text,
  pub readonly document: Document,
  pub readonly storage: Storage,
  pub readonly cursor: Size = 0,
  // The layout's row that's under the cursor, unless the user has gone on to one of its parts, or
  // to a row past the end.
  pub readonly selected: Size?,
  pub readonly pane: Pane = :hex,
  // The first hex digit of a byte. Nothing is written until the second one is typed.
  pub readonly first_digit: HexDigit? = none,
  pub readonly typing: Typing = :open,
  pub notice: Notice? = none,
  pub prompt: Prompt? = none,
  pub question: Question? = none,
}

pub fn App.new(file_name: Str, take file: Path, take list: Path, take opened: Document) -> App {
  App {
    file_name,
    storage: Storage(file, list, opened.current),
    selected: opened.row_at(0),
    document: opened,
  }
}

pub fn App.size(self) -> Size { @document.opened.size }

// Moves the cursor to this offset. It stays where it is if the file has no such byte.
pub fn App.move_to(edit self, offset: Int) {
  if 0 <= offset < @size() { @cursor = offset }
  @selected = @document.row_at(@cursor)
}

// Moves the cursor by so many bytes, stopping at either end of the file.
pub fn App.move_by(edit self, distance: Int) {
  claim if 0 <= old @cursor + distance < @size() { @cursor == old @cursor + distance }

  @move_to(max(0, min(@cursor + distance, @size() - 1)))
}

pub fn App.next_pane(edit self) {
  @pane = match @pane {
    :hex => :text
    :text => :fields
    :fields => :hex
  }

  @move_to(@cursor)
}

pub fn App.row_count(self) -> Size { @document.current.placement.row_count() }

pub fn App.selected_row(self) -> Row? { @document.row(try @selected) }

// Moves by so many of the layout's rows, stopping at the first or the last.
pub fn App.select_by(edit self, distance: Int) {
  if @row_count() == 0 { return }

  index = ((@selected else @row_count()) + distance).clamp(0, @row_count() - 1)
  @move_to(@document.row(index).span.start)
  @selected = index
}

pub fn App.ask_for_value(edit self) {
  row = @selected_row() else return @refuse_no_field()
  slot = row.slot else return @refuse_past_end(row.name)

  // A number is quicker to type again than to amend, but a wrong checksum offers its right value.
  text = if slot.shape.is_number() {
    @document.correction(row).map(value => "{value}") else ""
  } else {
    values.show(slot.shape, @document.bytes_in(row.span))
  }

  target = Target { name: row.name, at: row.span.start, shape: slot.shape, choices: slot.choices }
  @prompt = Prompt { purpose: :set(target), text }
}

fn App.refuse_no_field(edit self) { @refuse("There's no field here.") }

fn App.refuse_past_end(edit self, name: Str) {
  @refuse("{name} runs past the end, so it can't be set.")
}

pub fn App.ask_for_offset(edit self) { @prompt = Prompt { purpose: :go_to } }

// If what was typed is refused, the prompt stays open so that it can be corrected.
pub fn App.submit_prompt(edit self) {
  prompt = @prompt else return
  match prompt.purpose {
    :go_to => @go_to(prompt.text)
    :set(target) => match target.shape {
      :whole(kind) => @set_value(target.at, kind, prompt.text, target.choices)
      :part(format, bits) => @set_part(target.at, format, bits, prompt.text, target.choices)
    }
  }
}

fn App.go_to(edit self, typed: Str) {
  offset = number.parse(typed.trim()) catch _ {
    return @refuse("Type an offset, such as 64 or 0x40.")
  }

  if not 0 <= offset < @size() { return @refuse("That offset is outside the file.") }
  @move_to(Int(offset))
  @prompt = none
}

fn App.set_value(edit self, at: Size, kind: Kind, typed: Str, choices: [Choice]) {
  // A number that fits ends up in the field, unless the document refuses the edit. Anything else
  // is refused, and changes nothing.
  claim if kind is :number(format) {
    if values.meant(typed.trim(), choices) is some(value)
        and format.can_hold(value)
        and Document.set never failed {
      at + format.width <= @size()
        and format.value_of(@document.current.bytes[at..at + format.width]) == value
    } else {
      @notice is some(:error(_)) and identical(@document, old @document)
    }
  }

  // Whatever is typed, only the field is written to.
  claim before Document.set(_, offset, written) { offset == at and written.size == kind.width() }

  bytes = values.parse(kind, typed, choices) catch bad { return @refuse(bad.message()) }
  @document.set(at, bytes) catch refusal { return @refuse(refusal.message) }
  @move_to(@cursor)
  @prompt = none
}

fn App.set_part(edit self, at: Size, format: Format, bits: Bits, typed: Str, choices: [Choice]) {
  spec end = at + format.width

  // A value that fits ends up in the part, unless the document refuses the edit, and the number's
  // other bits stay as they were. Anything else is refused, and changes nothing.
  claim if values.meant(typed.trim(), choices) is some(value)
      and bits.can_hold(value)
      and Document.write never failed {
    whole = format.value_of(@document.current.bytes[at..end])
    bits.value_of(whole) == value
      and bits.are_only_difference(format.value_of((old @document.current.bytes)[at..end]), whole)
  } else {
    @notice is some(:error(_)) and identical(@document, old @document)
  }

  // It's one edit, of the number's own bytes.
  claim before Document.write(_, offset, written) { offset == at and written.size == format.width }
  claim Document.write.calls.size <= 1

  // An edit moves only the rows that come after it, so this one can stay selected.
  claim @selected == old @selected

  present = @document.current.bytes[at..at + format.width]
  bytes = values.parse_part(format, bits, present, typed, choices) catch bad {
    return @refuse(bad.message())
  }

  @document.write(at, bytes) catch refusal { return @refuse(refusal.message) }
  @prompt = none
}

// Gives the selected row the value that's at its place in the opened file.
pub fn App.put_back(edit self) {
  claim @cursor == old @cursor and @pane == old @pane and @selected == old @selected

  // It says that it put a value back only if it did, in one edit. Otherwise nothing changes.
  claim if (old self).selected_row() is some(row)
      and row.slot is not none
      and @notice is some(:info(said)) {
    if (old @document).is_as_opened(row) {
      said == "{row.name} is as it was opened." and identical(@document, old @document)
    } else {
      said == "Put back {row.name}."
        and @document.is_as_opened(row)
        and @document.is_one_edit_after(old @document, row.span.start, row.span.end)
    }
  } else {
    @notice is some(:error(_)) and identical(@document, old @document)
  }

  // A value that's in the file is refused only if the document refuses the edit.
  claim if (old self).selected_row()?.slot is not none and @notice is some(:error(_)) {
    Document.put_back failed _ or Document.put_back_part failed _
  }

  // The other bits of a part's number stay as they were.
  claim if (old self).selected_row() is some(row) and row.slot?.shape is some(:part(format, bits)) {
    bits.are_only_difference(
      format.value_of((old @document.current.bytes)[row.span.start..row.span.end]),
      format.value_of(@document.current.bytes[row.span.start..row.span.end]),
    )
  }

  row = @selected_row() else return @refuse_no_field()
  slot = row.slot else return @refuse_past_end(row.name)
  has_changed = match slot.shape {
    :whole(_) => @document.put_back(row.span)
    :part(format, bits) => @document.put_back_part(row.span.start, format, bits)
  } catch refusal {
    return @refuse(refusal.message)
  }

  @inform(if has_changed { "Put back {row.name}." } else { "{row.name} is as it was opened." })
}

// Nothing calls this. It's here for its claim, which takes two keys to state.
pub fn undo_takes_back_a_put_back(take app: App) -> Bool {
  claim result

  before = copy app.document.current
  name = copy (app.selected_row() else return true).name
  app.put_back()
  if app.notice != :info("Put back {name}.") { return true }

  app.undo()
  app.document.current.bytes == before.bytes
}

pub fn App.undo(edit self) {
  offset = @document.undo() else return @refuse("There's nothing to undo.")
  @move_to(offset)
}

pub fn App.redo(edit self) {
  offset = @document.redo() else return @refuse("There's nothing to redo.")
  @move_to(offset)
}

// Says what's flagged in the file, if anything is.
pub fn App.warning(self) -> Text? {
  spec placed = @document.current.placement
  claim (result is none)
    == (placed.overruns.is_empty()
      and every each in placed.checksums { each.holds(@document.current.bytes) })

  version = @document.current
  if version.placement.overruns.first() is some(name) {
    return "The layout runs past the end at {name}."
  }

  for offset, _ in version.wrong_checksums {
    index = @document.row_at(offset) else panic("a checksum has a row")
    return "The checksum in {@document.row(index).name} is wrong."
  }

  none
}

pub fn App.needs_save(self) -> Bool { @storage.needs_save(@document.current) }

pub fn App.ask_to_save(edit self) {
  // Nothing is written yet if there's anything to ask, and no warning is left out of the questions.
  claim before Storage.save(_, _) { App.warning returned none and Storage.warnings returned [] }
  claim every Storage.warnings(_) returned found {
    all = if (old self).warning() is some(flagged) { [flagged] + found } else { found }
    all.is_empty() or @question == :save_despite(all[0], all[1..])
  }

  // While anything is unsaved, it saves, asks or finds that the disk has failed.
  claim if old @needs_save() {
    Storage.save called or @question is some(:save_despite(..)) or Storage.warnings failed _
  } else {
    Storage.save never called and @question == old @question
  }

  if not @needs_save() { return @inform("There's nothing to save.") }

  var warnings = @storage.warnings() catch error { return @refuse(error.message()) }
  if @warning() is some(flagged) { warnings.insert(0, flagged) }
  @ask_or_save(warnings)
}

// Asks about the first of these warnings, or saves if there are none left.
pub fn App.ask_or_save(edit self, warnings: [Text]) {
  match warnings.first() {
    some(first) => @question = :save_despite(first, warnings[1..])
    none => @save()
  }
}

fn App.save(edit self) {
  claim never uses files except [Storage.save]
  claim before Storage.save(_, version) { identical(version, old @document.current) }
  claim Storage.save called

  @storage.save(@document.current) catch error { return @refuse(error.message()) }
  offsets = @document.current.changes.size.with_noun("changed offset", "changed offsets")
  @inform("Saved, with {offsets} in {@storage.list.display()}")
}

fn App.inform(edit self, text: Str) { @notice = :info(text) }

pub fn App.refuse(edit self, why: Str) { @notice = :error(why) }
