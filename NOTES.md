# Notes

## Open questions
- Should a value that a checksum's right one replaced be able to come back? The rules under Checksums say no, but it can, and the tidying ticket allowed no change of behavior. Open 02 0a 14 1e 00 00 00 as `n u8`, `steps[n] u8` and `check u16 = sum steps`. Set `check` to 0x6655, change `steps[0]` and put it back, set `n` to 4, type `55` at offset 3, and set `n` to 2. `check` shows 55 66, where the rules give the data, 55 00. It's flagged either way.

## Rules that must always hold
1. Only the bytes that I edit, and the checksums that cover them, ever change. A byte that's in no checksum is the last one that I gave it as data, or else is as it was opened, and setting a part or putting it back changes no other bit of its number.
2. My file keeps its length.
3. A value that's too large for its field or part is refused. One that fits, or a choice's name, reads back as that value.
4. When I change a repeat count, the fields after it move at once, and any that run past the end are flagged.
5. A checksum is right while a byte that it covers is changed. One that was right on opening, and has the place and range that it had then, is right after every edit that changes such a byte, even back again, whatever I had entered over it.
6. Typing and pasting write just the bytes that I gave, each at its own offset, or are refused with all that follows.
7. When Ctrl-R says that it put a value back, that value reads as it does at that place in the opened file, and one Ctrl-Z gives back exactly the bytes from before.
8. The list that's saved with my file names every changed offset, and no other.
9. A save writes nothing, neither the file nor the list, until I've said yes to every one of its questions. It never leaves my file half written, or overwrites what another program put there.

## Other rules

### Checksums
- A checksum that was wrong on opening goes back to wrong, and is flagged, when the bytes that it covers are typed back, even if the right value was saved in between. One that I repaired stays repaired, unless I put it back.
- A value that Enter or Ctrl-R gives a checksum belongs to that one, by its name and its place, even while its range runs past the end. Another checksum that moves to that place doesn't get it. Entering what a checksum already shows gives it nothing.
- Writing other bytes at that place ends the whole value, whether they're data or a value for another checksum. But typing over just some of it, while its checksum is there, leaves the rest as it's shown.
- Rule 5 goes by where a checksum is after the edit, so it applies to a count that the checksum covers and that moves it back. The right value then replaces any that it was given, and belongs to it in the same way.
- A right checksum can be typed, pasted or set to a wrong value, and is flagged, if that edit changes no byte that it covers.
- If a checksum that covers a change happens to have its opened value, Ctrl-R says that it's as it was opened, and isn't refused.

### Layouts
- In a count such as `mode.count`, `mode` is the nearest earlier field of that name, even if only one further out has such a part.
- Braces with no parts in them are reported at the line that opens them.

### Typing
- A byte in the hex column is written at its second digit. Any other key drops the first digit.
- Typing or pasting on from the last byte is refused as running past the end, but a space in the hex column is ignored there.
- Only a refusal of typing or of a paste stops typing. A refused Enter, Ctrl-R, Ctrl-Z or Ctrl-Y is a key of another kind, so it lets typing go on.
- Hex that's pasted, or typed for a bytes field, has two digits for each byte, so `1 2` is refused.
- Text is typed as UTF-8, and only ASCII is shown as itself. A key that isn't UTF-8 is refused as it's pressed, in the grid or at a prompt.

### Values
- Hex at a number's prompt is a value and not a bit pattern, so an i8 refuses 0xff, and a signed part of four bits 0xf. The same goes for a choice's value in a layout.
- A paste at a prompt has its line breaks made into spaces, and loses any at its end.
- A part stays selected when it's set. Tab, Ctrl-G, undo and redo go to a byte, and so select its whole number.
- Ctrl-R on a part looks only at that part's bits, so it's "as it was opened" even if the rest of its number has changed.
- Ctrl-R at a prompt doesn't even clear a refusal from the status line.

### The screen
- The Field box grows to the lines that a name of 90 characters needs, as far as the screen has room. The status line is cut at its end, even in a name.
- A prompt's choices are listed above the status line, in the layout's order. They may take all the rows but the Field box's, and always get at least one. One that's wider than the screen is cut at its end with `…`.
- A text that's followed by more than about 64 KB of padding is shown with `…`, as if there were more of it.

### Opening, saving and quitting
- The program refuses to start on a file that's a device or a pipe.
- A save's questions go by the disk as it is at Ctrl-S, and if the file can't be looked up then, the save fails. So a list that another program writes while a question is waiting is replaced without a question of its own.
- A save asks before it replaces the list if that place holds anything other than what this run last wrote there, even just a heading, or can't be read. A list that's missing or has no bytes needs no question, and nor does a device such as /dev/null.
- A save with nothing new writes nothing, and asks nothing.
- The file is saved before its list, so a crash between the two leaves the old list. If the file was written and its list wasn't, the list is printed on exit, with exit code 1. That includes a failed save that changed the file, or after which it can't be read.
- A save replaces the file by a rename. Another program's change is looked for just before that, so one made in that instant can be lost.
- A save follows a symbolic link and keeps it. The list is named after the link.
- A save keeps the file's permissions, owner and group, apart from a set-id bit, and an existing list's permissions. It's refused if the user may not write the file or its folder.
- A signal ends the program without saving, but a save that has begun gets 5 s to finish.
