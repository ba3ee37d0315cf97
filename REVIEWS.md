# Reviews

## 2027-01-06, after Ctrl-R
I ran the built program in a terminal, and tried:
- 2,000 random layouts with records, parts, counts and checksums, each with 40 sets, pastes, put-backs, undos and redos. Every saved file and list matched a model that was written for this review. It works checksums out as the program does, so it doesn't see bug 1.
- Pastes of control and invisible characters, keys that arrive in one burst, odd file names, an empty file, and screens down to 5 by 2.
- A file that's cut short, replaced, removed, locked or linked while it's open, two editors at once, a hangup, and a list that's a device, a folder, a pipe or a link.
- A file of 256 MB, a million records, and a layout of 20,000 lines.

I couldn't try a file that may not be written, since I ran as root.

### Bugs
Each starts from the file 41 00 7a ff 02 0a 14 06 e0 99, with this layout:

    name text 4
    n u8
    steps[n] u8
    mode u8 {
      band bits 0..1 (vhf 0, uhf 1, air 2)
    }
    check u8 = sum

**1. Putting a value back can turn a right checksum wrong.**
- Input: go to offset 5, and paste `0b 14 06 e1` in the hex column, as one would copy a record and its checksum from a good file. Go to offset 5 again, and press Ctrl-R.
- Right: the file is as it was opened, with `check` e0. Rule 5 says that a checksum is right after I change a byte that it covers, and this one was right on opening, and has never moved. Typing the same eight digits in place of the paste does give e0.
- Seen: `Put back steps[0].`, and the file is 41 00 7a ff 02 0a 14 06 **e1** 99. The checksum is flagged, and Ctrl-S asks about it, and after a yes it's saved wrong. Typing `0a` in place of Ctrl-R does the same.
- Also seen with no paste: set `n` to 3, `mode` to 0 and `steps[0]` to 11, and put back `n`. `check` is e1, which is right. Put back `steps[0]`, and `check` becomes 00.

**2. A list that's sent to the terminal is lost, and garbles the screen.**
- Input: run with `--changes /dev/stdout` or `--changes /dev/tty`. Type `42`, Ctrl-S and Ctrl-Q.
- Right: the list can be read afterward, or that place is refused. SPEC.md says that a save writes the list, and NOTES.md allows a device and has a list that wasn't written printed on exit.
- Seen: `Saved, with 2 changed offsets in /dev/stdout`. The list is written over the editor's last lines, and its last change is overwritten at once. The screen scrolls, and then shows old rows among new ones. The program exits with 0, and leaves no list on the terminal.

**3. On a short screen, prompts, questions and failures can't be seen.**
- Input: a terminal of 80 by 7, such as a small pane. Go to offset 5, and type Enter and `11`. Or at 80 by 6, type `42`, let another program change the file, and press Ctrl-S and then Ctrl-Q.
- Right: the prompt, `Not saved: …` and the question are shown, since they matter more than the Field box. A prompt that has choices is shown even in 3 rows.
- Seen: in 7 rows there's no prompt, though it takes the keys, and Enter sets the value. In 6 rows there's no status line either, so the failed save and `Quit without saving?` show nothing. All is well in 8 rows.

**4. A save hangs if the file has been replaced by a named pipe.**
- Input: type `42`, run `rm a.bin; mkfifo a.bin` elsewhere, and press Ctrl-S.
- Right: `Not saved: another program has changed or removed the file.` NOTES.md says that pipes aren't opened.
- Seen: after 15 s the editor still hadn't answered, and Ctrl-C and Ctrl-Q did nothing.

### For the owner to decide
I saw each of these. README.md or NOTES.md allows it or leaves it open, but it could hurt a user.
- **A count can destroy a value without a question.** Set `n` to 1 above and save: `check` is written over the 06 that was `mode`. Should a save ask when a checksum has moved onto other data?
- **Ctrl-R can undo a checksum's repair.** Open 01 02 09 as `a[2] u8` and `c u8 = sum`, set `a[0]` to 5 and save. Ctrl-R on `a[0]` brings back the wrong 09. It's flagged. Should a checksum stay right once it has been written?
- **Edits can't be rescued.** Once another program has changed the file, every save is refused, and there's nowhere else to save. A hangup drops the edits too. Should their list be printed on exit?
- **A line break that's pasted at a text's prompt is stored as a space,** without a word, though rule 9 says that a paste writes my bytes or is refused. The text column refuses it. Should the prompt?
- **A list that another program writes while a question is waiting is replaced,** without a question of its own. Should the last yes look again?
- **A save drops the file's capabilities** (`security.capability`) without asking, though it asks about a set-id bit. Should it ask about both?
- **One key can take many gigabytes,** and running out would lose the edits. Enter on a `bytes` field of 256 MB took 21 s and 12 GB. A mistyped count that filled a file of 64 MB with records of four bytes took 5 s and 9 GB. Should either be refused above some size?
