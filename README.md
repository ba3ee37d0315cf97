# patchgrid

patchgrid is a hex editor for the terminal, for fixing a few values in a binary file such as a device's settings. You give it the file and a *layout*, which is a short text that names the file's fields. You can then change a value as hex, as text or as a named number. It updates the checksums that cover your changes, never changes the file's length, and saves a list of the offsets that changed.

## Try it
Run these commands from the top of the project. They build the program, and open a copy of a radio's settings with its layout.

    stet build -o tmp/patchgrid
    cp example/radio.bin tmp/
    tmp/patchgrid tmp/radio.bin example/radio.layout

1. Press Tab twice to reach the list of fields, and Down three times to reach `volume`.
2. Press Enter, type `11`, and press Enter again.
3. Press Ctrl-S to save, and Ctrl-Q to quit.

`cat radio.bin.changes` now shows that the volume changed, and the file's checksum with it:

    # offset old new
    0x00000010 07 0b
    0x00000047 f6 fa

## Keys
| Key | What it does |
|-|-|
| Tab | Goes between the hex column, the text column and the list of fields |
| Arrows, Page Up, Page Down | Move the cursor |
| Home, End, Ctrl-G | Go to the start, the end or an offset |
| Typing or pasting | Overwrites bytes, in the hex or the text column. A space between hex bytes is ignored, and one after a first digit is refused |
| Enter | Sets the field under the cursor, or the part that's selected in the list. Type a number as `12`, `-3` or `0x1f`, or a choice's name |
| Ctrl-R | Puts back what Enter would set, as it was when the file was opened |
| Ctrl-Z, Ctrl-Y | Undo and redo |
| Ctrl-S | Saves |
| Ctrl-Q, Ctrl-C | Quit |

Changed bytes are yellow, and the current field is underlined. A field that runs past the end, or a checksum that's wrong, is red and marked `!`. The Field box, at the top right, decodes the current field, and in 80 by 24 it gives a name of up to 90 characters whole. A name that has to be cut there, in the list or at a prompt loses its start, which `…` marks.

## Layouts
A layout lists the fields in order from the start of the file, one on each line.

    order big                    # for the fields below. It starts as little
    magic      text 4            # text, padded with zeros
    reserved   bytes 2
    trim       i16 little        # u8, u16, u24 … u64, or signed i8 … i64
    gains[4]   i8                # a fixed repeat count
    count      u8
    channels[count] {            # a record, repeated as an earlier unsigned field says
      hertz    u32
      check    u8 = -sum         # covers all that's before it in its record
    }
    total      u16 = sum trim..channels

A checksum adds up bytes, and keeps as many low bits as fit. `-sum` stores the two's complement, and `~sum` the ones' complement. Its range is one field or `FIRST..LAST`, both included, from its own record. Those may come after it, and its own bytes are left out of the sum. A checksum can't be a count, and two can't cover each other. Records nest at most 100 deep.

### Parts and choices
Parts name the bits in a number, and choices name its values.

    mode u16 big {
      locked  bit 15 (no 0, yes 1)
      band    bits 7..9 (vhf 0, uhf 1, air 2)
      trim    bits 3..6 signed
      count   bits 0..1
    }
    steps[mode.count] u8
    power i8 (auto -1, low 0, high 0x10)
    check u8 = sum

If the file starts with a5 6e, the list has `mode` 42350, and then `mode.locked` yes (1), `mode.band` air (2), `mode.trim` -3 and `mode.count` 2. Go to `mode.band` in the list, and type Enter, `uhf` and Enter. The file then starts with a4 ee, and one Ctrl-Z takes that back.

**Parts.** An unsigned number, single or repeated, may have parts between braces, one on each line. A part is `bit N` or `bits LOW..HIGH`, both included, where bit 0 is the lowest bit of the number's value in either byte order. It's unsigned, or two's complement if `signed` follows. Parts may come in any order and leave gaps, and setting one changes no other bit of its number. An unsigned part may be a repeat count wherever its number could be.

Each part has a row after its number's, unless that runs past the end, and the Field box gives its bits and its range. The hex and text columns select the whole number, and checksums and the saved list go by whole bytes.

**Choices.** A number or a part may end with choices in parentheses, separated by commas. Each is a name, in which case matters, and a value that's written as at a prompt. The prompt lists as many as fit, with `…` if there are more, and takes a name or any number that fits. A value with no name is shown as a number, and isn't flagged.

A layout is refused, with the line and the reason, if it has:
- A part that lies outside its number, runs backward, or shares a bit or a name with an earlier part of that number.
- A choice that doesn't fit, or repeats a name or a value in its list.
- Parts on a signed number, parts or choices on text, bytes, a record or a checksum, or both on one number.
- A number's braces or parentheses with nothing in them.
- A signed part as a count, or any part as an end of a checksum's range.

## Editing
A number that doesn't fit its field is refused. Changing a repeat count moves the fields after it at once. A field that then runs past the end can't be set by name, but you can edit its bytes in the grid, which is the hex and text columns, as you can any bytes after the layout ends.

### Typing and pasting
Once typing or a paste has been refused, or has reached the last byte, more of either is refused until you press another kind of key, such as Esc or an arrow. So a slip never shifts the bytes that follow it. Meanwhile the status line keeps the first reason.

A terminal doesn't pass on every byte as you copied it, so these are refused, and change nothing:
- Bytes that aren't UTF-8, and the character U+FFFD that stands for them, in the text column or in the value for a text field.
- A paste in the text column that has a line break, 0a or 0d, anywhere in it.

To enter such bytes, type or paste them in the hex column, or use escapes at a text field's prompt, as in `caf\xe9`, `one\x0atwo` or `\xef\xbf\xbd`.

### Putting a value back
Ctrl-R takes back one value and leaves your other edits. It reads the value from the file as it was opened, even after a save, at the place where the field is now, so after a count has changed it may once have been another field's. Text and bytes come back exactly, with anything that followed a zero, and a part gets back only its own bits. It's an edit like any other, with one step to undo, unless the value is already as it was opened. It's refused where Enter is, and for a checksum that follows bytes that you've changed. It does nothing at a prompt.

### Checksums
While a checksum covers a byte that you've changed, the program keeps it right, wherever a count moves it, and refuses any other value for it. Any other checksum that's wrong is flagged and left alone, and Enter on it offers the right value. A checksum is neither checked nor written if it, or any of its range, runs past the end.

A checksum that was right on opening, and has the place and range that it had then, is right after every edit that changes a byte that it covers, whatever you had entered over it. A paste that changes such a byte and would leave it wrong is refused.

Bytes that you type or paste in the grid are *data*, and stay where you put them, even under a checksum. So typing what's already shown is an edit, with a step to undo, only where a checksum was hiding other data. A value that you give a checksum by Enter or Ctrl-R belongs to that checksum. When a count moves it off, the data beneath comes back, even after a save. If it moves back, so does its value, unless you've since written other bytes there or it covers a changed byte.

## Saving
Ctrl-S writes the file, and then the list of all the offsets that have changed since you opened it. The list goes in the working folder, under the file's name with `.changes` added, or wherever `--changes FILE` says. Only you can read a new list.

A save first asks about each of these that applies: a flagged field, a set-id bit that it will clear, other hard links that will keep the old bytes, and a list that it will replace and that this run didn't write. Any key but y or Y ends the save, with nothing written and your edits kept. Quitting with unsaved edits asks first too.

## Known limits
- Lowering a count can write its checksum over data, with no question.
- A list that's sent to /dev/stdout or /dev/tty is lost, and one that's a link to some other file stops the program from starting.
- A save hangs if the file has become a named pipe.
- A long path or name can hide the end of a message.
- A save drops the file's capabilities without asking.
- Once another program has changed the file, your edits can't be saved anywhere. If that program undoes a save, Ctrl-S says that there's nothing to save.
- Each edit slows later ones, and Enter on a huge field, or a huge count in a large file, can take gigabytes of memory.
- The whole file is kept in memory, and every edit goes through it again. An edit takes about 0.4 s in a file of 256 MB, or in one of a million records, and those need about 1 GB. Making a chain of 3,000 checksums right again, each covering the last, takes several seconds. At the prompt of a field of 16 MB, each key can take a second.

## What's proved
`stet prove` shows that these hold for every file and every layout, once it's opened and after each edit, undo and redo. They're about the calls that return, so they don't rule out a panic. A byte counts as changed while it differs from the file as it was opened, even after a save.

The proofs about fields and checksums need a layout to be well formed: for instance, no checksum is a count, and no two cover each other. That's checked each time that a layout is read.

**Bytes**
- Opening a file changes nothing, and it keeps its length. Each byte is its data: the last one that you typed, pasted, set or put back there, other than as a checksum's value, or else as it was opened. The only exceptions are in a checksum that has been given a value, or that covers your changes, directly or through another checksum.
- Bytes that are accepted in the grid are the data there, even under a checksum. Typing or pasting what's shown isn't an edit if it's the data too, and anything else that's accepted is one edit.
- An edit is refused only if it runs past the end, or if a checksum would overwrite it, and then nothing changes. That's a checksum that covers a change, or that covered one until this edit and whose place held the right value on opening. Otherwise the file holds the bytes that you typed, and nothing else changes but checksums and the bytes that a checksum has moved off.
- Writing the bytes that are already shown is never refused, even over a checksum that hides other data, and it changes no byte that's shown. The rules under Typing can still refuse a key or a paste before it gets that far.
- Undo gives back the bytes from before the edit, and redo those from after it, however many steps you go.

**Typing**
- Bytes that are typed or pasted in the grid are written at the cursor, which moves past them, or else they're refused and nothing changes. Once they've reached the last byte, nothing more is written.
- Any refusal of typing or a paste in the grid stops it. More of either then changes nothing, not even the reason that's shown, and any other kind of key lets it go on.
- Text with U+FFFD or a line break is refused in the text column, and changes nothing. Any other text is passed on as its own bytes. A text field refuses U+FFFD too.

**Checksums**
- Every checksum that covers a changed byte is right.
- One that was right on opening, and has the place and range that it had then, is right after any edit that changes a byte that it covers. That isn't said of undo and redo, which give back the earlier bytes. Any other may be wrong, such as one that you've typed over.
- A value that Enter or Ctrl-R gives a checksum changes no data, and is shown only in a checksum's own bytes.
- Any checksum that's wrong is flagged with its right value, and no right one is. These rules leave out a checksum that runs past the end, or whose range does.
- Writing the checksums never moves a field.

**Fields**
- Each value and checksum is where reading the current bytes from the start puts it, one value at a time, as src/reading.stet describes. So a changed count moves the fields after it, whether it's a number or a part.
- Each value that fits has a row, followed by one for each of its parts, with that part's bits, in the layout's order. A byte's row is its whole value's, and never a part's.
- The file is flagged as running past the end exactly when a value does, and no such value is listed as one that fits.

**Numbers**
- A number that you type for a field is refused if it's outside the field's range, and then nothing changes. If it's inside and the edit is accepted, the field's bytes stand for that number, in the field's byte order. Decoding those bytes gives the number back.
- Any value that's typed for a field becomes exactly as many bytes as the field has, and is written only there.
- A value that you type for a part is refused if it's outside the part's range, and then nothing changes. If it's inside and the edit is accepted, the part's bits stand for it, and the number's other bits are as they were. Decoding the part gives the value back. It's at most one edit, of just the number's bytes.
- A choice's name, at the prompt of a number or a part, is treated as the value of the first choice with that name.

**Putting back**
- When Ctrl-R says that it put a value back, the selected row's bytes, or a part's bits, are as they are at that place in the opened file. Nothing else has changed but checksums and the bytes that a checksum has moved off, and a part's number keeps its other bits.
- One undo after that gives back exactly the bytes from before, and there's nothing left to redo.
- If the value is already as it was opened, it says so, and nothing changes, not even what can be undone or redone. It's refused only if there's no field, the field runs past the end, or a checksum would overwrite it, and then nothing changes.
- The cursor, the pane and your place in the list of fields stay as they were.

**Saving**
- The changes that the program finds are exactly the bytes that differ from the opened file, each once and in order.
- Only a save writes any file. It writes the current bytes, and only if it found the file as this program had read it or last tried to write it. It writes the list only after that has succeeded.
- A key saves only if there's nothing to ask, or if it's a yes to the save's last question. A flagged file is asked about first, and then each thing that was found on the disk. A yes leads to the next question, and any other key ends the save and keeps your edits.
- You're never told that there's nothing to save while an edit or a list is unsaved. If the file is written and its list can't be, the list is kept to be printed on exit.

## What's only tested
`stet test --scripts` runs the tests, which are all that checks the following.

- **Reading a layout.** Tests check each mistake, and so that a part lies inside its number, that a count is unsigned and comes before its use, and that a choice fits and has a name of its own that isn't a number. The proofs treat a count that hasn't been read as past the end.
- **Keys.** The proofs cover what each action does. Tests check which key starts it, and that it's given the field or part that you selected, with the right choices.
- **The screen.** Tests check all that's drawn, including the names of the fields, and so which ones are listed as past the end. They also check that the same field is selected after Ctrl-R.
- **Typing.** Tests check which keys count as typing and how they become bytes, that bytes which aren't UTF-8 arrive as U+FFFD, and that a paste arrives whole. They also check what becomes of a value for a text or bytes field.
- **Checksums' values.** Tests check which checksum a value from Enter or Ctrl-R stays with, and which later edits end it.
- **The list of changes.** Tests check its text, that it's printed on exit if it couldn't be saved, and that it's kept when a write of the file itself fails.
- **The disk.** Tests check that a save finds a set-id bit, hard links or another list. They also try a failing disk, power cuts, signals, two editors at once, links, permissions and a file that may not be written. These use a fake disk, and test/run.stet also saves through a link, and answers a save's questions, on a real one.

The tests also compare fields, parts, flags, checksums, the values that checksums are given, putting back, undo and redo with a plain model, src/model.tests, under random layouts.
