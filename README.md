# patchgrid

A hex editor for the terminal that lays your description of a file over its bytes, so that you can change a value as hex, as text or as a named number.

    stet build -o tmp/patchgrid
    cp example/radio.bin tmp/
    tmp/patchgrid tmp/radio.bin example/radio.layout

Press Tab twice, go down to `volume`, and type Enter, `11`, Enter and Ctrl-S. That saves the file, and lists the changed offsets in `radio.bin.changes` in the working folder, or wherever `--changes FILE` says. The second change here is the checksum:

    # offset old new
    0x00000010 07 0b
    0x00000047 f6 fa

## Keys
| Key | What it does |
|-|-|
| Tab | Goes between the hex column, the text column and the list of fields |
| Arrows, Page Up, Page Down | Move the cursor |
| Home, End, Ctrl-G | Go to the start, the end or an offset |
| Typing or pasting | Overwrites bytes, in the hex or the text column |
| Enter | Sets the field under the cursor. Type a number as `12`, `-3` or `0x1f` |
| Ctrl-Z, Ctrl-Y | Undo and redo |
| Ctrl-S | Saves |
| Ctrl-Q, Ctrl-C | Quit |

Changed bytes are yellow, and the current field is underlined. A field that runs past the end, or a checksum that's wrong, is red and marked `!`.

## Layouts
A layout lists the fields in order from the start of the file, one on each line.

    order big                    # for the fields below. It starts as little
    magic      text 4            # text, padded with zeros
    reserved   bytes 2
    trim       i16 little        # u8, u16, u24 … u64, or signed i8 … i64
    gains[4]   i8                # a fixed repeat count
    count      u8
    channels[count] {            # a record, repeated as an earlier unsigned field says
      hertz    u32
      check    u8 = -sum         # covers all that's before it in its record
    }
    total      u16 = sum trim..channels

A checksum adds up bytes, and keeps as many low bits as fit. `-sum` stores the two's complement, and `~sum` the ones' complement. Its range is one field or `FIRST..LAST`, both included, from its own record. Those may come after it, and its own bytes are left out of the sum.

## What's proved
- The bytes being edited keep their length, and each is as it was opened unless it's in an edit or a checksum. Opening a file changes nothing. Finding where the checksums are is only tested.
- An edit that's refused changes nothing.
- A number outside its field's range is refused, and any other is turned into bytes that read back as that number. Reading the digits that you type, and the ranges and byte orders themselves, are only tested.
- A value that's typed for a field becomes exactly as many bytes as the field has.
- Refreshing a checksum changes only its own bytes, and only if a byte that it covers has changed. It then matches the program's sum. The sum itself, and the order in which checksums of checksums are refreshed, are only tested.
- The changes that the program finds are exactly the bytes that differ from the opened file, each once and in order. Writing them as text is only tested.

That an accepted edit holds the bytes that you typed is checked on every edit.

The rest is only tested: reading a layout, the keys and the screen; moving and flagging fields, against a plain model; and saving, with a failing disk, power cuts and two editors at once.

The whole file is kept in memory, and every edit goes through it again. An edit takes about 0.4 s in a file of 256 MB, or in one of a million records, and those need about 1 GB.
