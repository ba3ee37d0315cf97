# Notes

## Open questions
None.

## Rules that must always hold
1. Only the bytes that I edit, and the checksums that cover them, ever change.
2. My file keeps its length.
3. A number that's too large for its field is refused, and one that fits reads back as I typed it.
4. When I change a repeat count, the fields after it move at once, and any that run past the end are flagged.
5. A checksum is right after I change a byte that it covers.
6. The list that's saved with my file names every changed offset, and no other.
7. A save never leaves my file half written, or overwrites what another program put there.
8. A save writes nothing, neither the file nor the list, until I've said yes to every one of its questions.
9. Typing and pasting write just the bytes that I gave, each at its own offset, or are refused with all that follows.
10. Setting a part, or putting it back, changes no other bit of its number, named or not.
11. A value that's too large for its part is refused. One that fits, or a choice's name, reads back as that value.
12. When Ctrl-R says that it put a value back, that value reads as it does at that place in the opened file.
13. One Ctrl-Z after that gives back exactly the bytes from before it.
14. A byte that's in no checksum is the last one that I gave it as data, or else is as it was opened.
15. A checksum that was right on opening, and has the place and range that it had then, is right after every edit that changes a byte that it covers, whatever I had entered over it.

## Other rules
- A checksum that's wrong on opening is flagged, and left alone until a byte that it covers changes. Enter on it offers the right value.
- A checksum that was wrong on opening goes back to wrong, and is flagged, when its bytes are typed back, even if the right value was saved in between. Rule 1 wins over rule 5 there. One that I repaired stays repaired.
- A checksum that a count moves is written at its new place, without a question, if it covers a changed byte. Otherwise it's only flagged. Any data that it overwrote comes back if it moves off again in that run.
- A value that Enter or Ctrl-R gives a checksum belongs to that one, by its name and its place, even while its range runs past the end. Another checksum that moves to that place doesn't get it. Entering what a checksum already shows gives it nothing.
- Writing other bytes at that place ends the whole value, whether they're data or a value for another checksum. But typing over just some of it, while its checksum is there, leaves the rest as it's shown.
- Rule 15 goes by where a checksum is after the edit, so it applies to a count that the checksum covers and that moves it back. The right value then replaces any that it was given, and belongs to it in the same way. Undo and redo still give back exactly the earlier bytes.
- A right checksum can still be typed, pasted or set to a wrong value, and is flagged, if that edit changes no byte that it covers.
- Typing or pasting what's shown is an edit, with a step to undo, only where a checksum was hiding other data.
- A checksum can't be typed over or put back while a byte that it covers is changed. If it happens to have its opened value then, Ctrl-R says so. One that was wrong on opening, and was corrected, can be put back to wrong.
- A checksum is neither checked nor written if it, or any of its range, runs past the end.
- A checksum can't be a count, and two can't cover each other. Records nest at most 100 deep.
- A field that runs past the end can't be set by name. Its bytes, and any after the layout ends, can be edited in the grid.
- A save asks in turn about each of these that applies: a flagged field, a set-id bit, other hard links and the list. Each goes by the disk as it is at Ctrl-S, and if the file can't be looked up then, the save fails. Any key but y or Y ends the save, and keeps the edits.
- Quitting with unsaved edits asks first. A signal ends the program without saving, but a save that has begun gets 5 s to finish.
- Each save replaces the list with all the changes since the file was opened. A save with nothing new writes nothing, and asks nothing.
- The list goes in the working folder, or where `--changes` says. A new one is private, and an existing one keeps its permissions.
- A save asks before it replaces the list if that place holds anything other than what this run last wrote there, or can't be read. A list that's missing or has no bytes needs no question, and nor does a device such as /dev/null. An earlier run's list that has only its heading is asked about.
- The last yes doesn't look at the list again, so one that another program writes while a question is waiting is replaced without a question of its own.
- The file is saved before its list, so a crash between the two leaves the old list. If the file was written and its list wasn't, the list is printed on exit, with exit code 1. That includes a failed save that changed the file, or after which it can't be read.
- A save replaces the file by a rename, so its other hard links keep the old bytes. Devices and pipes aren't opened.
- A save follows a symbolic link and keeps it. The list is named after the link.
- A save keeps the file's permissions, owner and group, but clears a set-user-id or set-group-id bit. It's refused if the user may not write the file or its folder.
- Another program's change is looked for just before the rename, so one made in that instant can still be lost.
- A byte in the hex column is written at its second digit. Any other key drops the first digit.
- Once typing or a paste has reached the last byte, more of either is refused as running past the end, until a key of another kind is pressed. A space in the hex column is still ignored there.
- Only a refusal of typing or of a paste stops typing. A refused Enter, Ctrl-R, Ctrl-Z or Ctrl-Y is a key of another kind, so it lets typing go on.
- Hex that's pasted, or typed for a bytes field, has two digits for each byte, so `1 2` is refused.
- Hex at a number's prompt is a value and not a bit pattern, so an i8 refuses 0xff, and a signed part of four bits 0xf. The same goes for a choice's value in a layout.
- A part stays selected when it's set. Tab, Ctrl-G, undo and redo go to a byte, and so select its whole number.
- Ctrl-R on a part looks only at that part's bits, so it's "as it was opened" even if the rest of its number has changed.
- Ctrl-R at a prompt leaves even a refusal on the status line.
- In a count such as `mode.count`, `mode` is the nearest earlier field of that name, even if only one further out has such a part.
- Braces with no parts in them are reported at the line that opens them.
- The Field box grows to the lines that a name of 90 characters needs, as far as the screen has room, and a name that still doesn't fit loses its start. The status line is cut at its end, even in a name.
- A prompt's choices are listed above the status line, in the layout's order. They may take all the rows but the Field box's, and always get at least one. One that's wider than the screen is cut at its end with `…`.
- A key that isn't UTF-8 is refused as it's pressed, in the grid or at a prompt.
- A paste at a prompt has its line breaks made into spaces, and loses any at its end.
- A text that's followed by more than about 64 KB of padding is shown with `…`, as if there were more of it.
- Text is typed as UTF-8, and only ASCII is shown as itself. In a text field, `\x1f` is any byte and `\\` a backslash.
