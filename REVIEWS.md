# Reviews
Bugs 1, 3, 5, 6 and 7 below have been fixed, and typing now stops at a refusal. The owner has settled the other questions as things stand. Bugs 2, 4 and 8 are open.

## 2027-01-06, after Ctrl-R
I ran the built program in a terminal, and tried:
- 2,000 random layouts with records, parts, counts and checksums, each with 40 sets, pastes, put-backs, undos and redos. Every saved file and list matched a model that was written for this review. It works checksums out as the program does, so it doesn't see bug 1.
- Pastes of control and invisible characters, keys that arrive in one burst, odd file names, an empty file, and screens down to 5 by 2.
- A file that's cut short, replaced, removed, locked or linked while it's open, two editors at once, a hangup, and a list that's a device, a folder, a pipe or a link.
- A file of 256 MB, a million records, and a layout of 20,000 lines.

I couldn't try a file that may not be written, since I ran as root.

### Bugs
Each starts from the file 41 00 7a ff 02 0a 14 06 e0 99, with this layout:

    name text 4
    n u8
    steps[n] u8
    mode u8 {
      band bits 0..1 (vhf 0, uhf 1, air 2)
    }
    check u8 = sum

**1. Putting a value back can turn a right checksum wrong.**
- Input: go to offset 5, and paste `0b 14 06 e1` in the hex column, as one would copy a record and its checksum from a good file. Go to offset 5 again, and press Ctrl-R.
- Right: the file is as it was opened, with `check` e0. Rule 5 says that a checksum is right after I change a byte that it covers, and this one was right on opening, and has never moved. Typing the same eight digits in place of the paste does give e0.
- Seen: `Put back steps[0].`, and the file is 41 00 7a ff 02 0a 14 06 **e1** 99. The checksum is flagged, and Ctrl-S asks about it, and after a yes it's saved wrong. Typing `0a` in place of Ctrl-R does the same.
- Also seen with no paste: set `n` to 3, `mode` to 0 and `steps[0]` to 11, and put back `n`. `check` is e1, which is right. Put back `steps[0]`, and `check` becomes 00.

**2. A list that's sent to the terminal is lost, and garbles the screen.**
- Input: run with `--changes /dev/stdout` or `--changes /dev/tty`. Type `42`, Ctrl-S and Ctrl-Q.
- Right: the list can be read afterward, or that place is refused. SPEC.md says that a save writes the list, and NOTES.md allows a device and has a list that wasn't written printed on exit.
- Seen: `Saved, with 2 changed offsets in /dev/stdout`. The list is written over the editor's last lines, and its last change is overwritten at once. The screen scrolls, and then shows old rows among new ones. The program exits with 0, and leaves no list on the terminal.

**3. On a short screen, prompts, questions and failures can't be seen.**
- Input: a terminal of 80 by 7, such as a small pane. Go to offset 5, and type Enter and `11`. Or at 80 by 6, type `42`, let another program change the file, and press Ctrl-S and then Ctrl-Q.
- Right: the prompt, `Not saved: …` and the question are shown, since they matter more than the Field box. A prompt that has choices is shown even in 3 rows.
- Seen: in 7 rows there's no prompt, though it takes the keys, and Enter sets the value. In 6 rows there's no status line either, so the failed save and `Quit without saving?` show nothing. All is well in 8 rows.

**4. A save hangs if the file has been replaced by a named pipe.**
- Input: type `42`, run `rm a.bin; mkfifo a.bin` elsewhere, and press Ctrl-S.
- Right: `Not saved: another program has changed or removed the file.` NOTES.md says that pipes aren't opened.
- Seen: after 15 s the editor still hadn't answered, and Ctrl-C and Ctrl-Q did nothing.

### For the owner to decide
I saw each of these. README.md or NOTES.md allows it or leaves it open, but it could hurt a user.
- **A count can destroy a value without a question.** Set `n` to 1 above and save: `check` is written over the 06 that was `mode`. Should a save ask when a checksum has moved onto other data?
- **Ctrl-R can undo a checksum's repair.** Open 01 02 09 as `a[2] u8` and `c u8 = sum`, set `a[0]` to 5 and save. Ctrl-R on `a[0]` brings back the wrong 09. It's flagged. Should a checksum stay right once it has been written?
- **Edits can't be rescued.** Once another program has changed the file, every save is refused, and there's nowhere else to save. A hangup drops the edits too. Should their list be printed on exit?
- **A line break that's pasted at a text's prompt is stored as a space,** without a word, though rule 9 says that a paste writes my bytes or is refused. The text column refuses it. Should the prompt?
- **A list that another program writes while a question is waiting is replaced,** without a question of its own. Should the last yes look again?
- **A save drops the file's capabilities** (`security.capability`) without asking, though it asks about a set-id bit. Should it ask about both?
- **One key can take many gigabytes,** and running out would lose the edits. Enter on a `bytes` field of 256 MB took 21 s and 12 GB. A mistyped count that filled a file of 64 MB with records of four bytes took 5 s and 9 GB. Should either be refused above some size?

## 2027-01-06, a second look
I ran the same program in a terminal, and tried what the review above didn't:
- Typing across a checksum, and over one that a count then moves.
- 5,000 damaged layouts, with huge numbers and stray signs. 4,593 were refused with a line number, and the other 407 each took 120 random keys without a panic or a hang.
- Pastes that stall for up to 7 s, other terminals' key sequences, a resize at a prompt, and a stop and continue.
- Options in any order, a layout from a pipe or with CRLF, and paths through `..` and links.
- Access lists, a limit on file size, and a file, folder or list that may not be written. For those last I ran the program without root's right to override permissions.
- A paste of 4 MB, 32,000 single edits, 65,536 choices and 3,000 checksums.

### Bugs
These are numbered on from those above. Bugs 5 and 6 save a wrong value with no flag, and have this layout:

    n u8
    steps[n] u8
    check u8 = sum steps

**5. A value that a moved checksum overwrote doesn't come back, if I accepted the checksum that was offered.**
- Input: open 02 0a 14 1e, and set `n` to 1. `check` is flagged, so press Enter on it, and Enter again to take the 10 that it offers. Then press Ctrl-R on `n`, or set it to 2, and save.
- Right: 02 0a 14 1e, as it was opened. I never edited `steps[1]`, and NOTES.md says of a checksum that a count moves, "Any data that it overwrote comes back if it moves off again in that run." It does come back with a plain `= sum`, where the program writes the checksum unasked.
- Seen: 02 0a **0a 14** is saved, with no flag and no question. `steps[1]` has gone from 20 to 10, and the checksum agrees with it.

**6. A byte that was typed and accepted can be lost.**
- Input: open 02 0a 14 1e 00, go to offset 1, and type `050a0f` in the hex column. Nothing is refused. Set `n` to 3, and save.
- Right: 03 05 0a 0f 1e, which is what pasting the same digits gives. Rule 9 says that typing writes my bytes or is refused, and README.md that each byte is the last one that I typed there. README.md also says that typing what's already shown isn't an edit, but not that such a byte may later change.
- Seen: 03 05 0a **1e 2d** is saved, with no flag and no question, so `steps[2]` is 30 where I typed 15. It takes a typed byte that equals the checksum under it, so it's rare.

**7. With long names, the panel doesn't say which field I'm on.**
- Input: a terminal of 80 columns, a file of 40 bytes, and a record `radio_settings` that holds `memory_banks[2]`, each with `channel_list[2]`, each with `rx_frequency u32` and `tx_frequency u32`.
- Right: the field's own name can be read, since SPEC.md has the panel decode the field under the cursor as a named number.
- Seen: the Field box says `radio_settings.memory_banks[0].…`, and all eight rows are cut to about `radio_settings.memory…`. Only Enter's prompt tells rx from tx.

**8. A failed save doesn't say why, if the path is long.**
- Input: in 80 columns, open a file of 5 KB as `projects/handheld-radio/firmware/build/release/settings/a.bin`, under `ulimit -f 2`. Type `42` and Ctrl-S.
- Right: the reason is shown, as it is for a short path: `The save failed: "a.bin": it's too large`. I need it to rescue my edits.
- Seen: `The save failed: "projects/handheld-radio/firmware/build/release/settings/a.bin…`, and no more.

### For the owner to decide
- **Typing on past a refused byte shifts the rest.** Open 01 02 03 04 05 09 as two records of `a u8`, `b u8` and `c u8 = sum`, and type `050000050700`, with 00 standing in for each checksum. The first such 00 is refused, but the next key clears that message, and the 05 is taken for the checksum. The file is saved as 05 00 05 07 00 07, unflagged, and not as 05 00 05 05 07 0c. A key that isn't UTF-8 shifts the text after it in the same way. Should typing stop at a refusal, as it does at the last byte?
- **Ctrl-S can say `There's nothing to save.` when the file no longer has my edits.** Save, and let another program write the old bytes back, as one that owns a settings file may. Ctrl-S says that, Ctrl-Q asks nothing, and the list names changes that aren't in the file. A list that was removed isn't written again either. Should Ctrl-S look at the disk first?
- **A list that's a symbolic link stops the program from starting.** If `a.bin.changes` links to an empty file `o/v`, it exits with 1, and tells the user to add that place to package.stet. Should it follow the link, or refuse in a user's words?
- **Each edit makes later ones slower,** which README.md doesn't say. In a file of 64 KB, 2,000 typed bytes took about 0.5 s, 8,000 took 4 s and 32,000 took 68 s. That matters where a terminal sends a paste as single keys. Is that worth supporting?
