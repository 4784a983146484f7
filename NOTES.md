# Notes

## Rules that must always hold
1. **Where bytes land.** A write puts each byte where the device would: byte i goes to the page's start plus (a + i) modulo the page size. No other byte changes.
2. **Wrapping.** No write that crosses a page boundary happens until I've been warned and have said yes.
3. **Reports.** A write's report and its wrap warning name every field that it changes.
4. **No overlap.** Fields in one layout version never overlap.
5. **Reading back.** Right after a write or a copy that didn't wrap, the field reads as the value written, or the one that FILE holds. Every other field of that layout reads as it did.
6. **Values.** A value that doesn't fit its field is refused, and never cut down to fit. A calibration value is shown exactly, and rounded only once.
7. **Sealing.** Right after a seal, every checksum is ok, and no byte outside the checksums has changed. A seal never wraps.
8. **Sealing damage.** Damage that an image came with, or that was copied into it, is never sealed until I've been warned and have said yes. A yes only counts for the damage that its warning named, and so not for a later copy. Only that yes, or loading a sound image, ends the question. Saving the image, mending it by hand and changing its version don't.
9. **Saving damage.** An image with a checksum that isn't ok is never saved until I've been warned and have said yes.
10. **Files.** Only a save changes a file, so a copy never does. A save leaves the old file or the whole new image, and doesn't overwrite a file that I didn't load without a warning.
11. **Unsaved changes.** No command throws away my unsaved changes without a warning.
12. **Scripts.** A script never runs past a question unless it answered with y, yes, n or no. If it stops there, it has changed no file since its last finished command.
13. **Whole lines.** No command runs on part of a line that I typed. The one exception is a line that the terminal cut, and that I then shortened by erasing, since a cut line is only known by its length.
14. **Closed pipes.** Once a command's output has been lost to a closed pipe, no later command runs.

## Other rules

### Layouts and images
- Two layout files for one version stop the shell from starting.
- A name has ASCII letters, digits, `_`, `.` and `-`, and its case matters.
- Flags may share a byte with other flags, but not with any other field. Writing one keeps the byte's other bits.
- A read doesn't wrap, so a field that lies across pages doesn't read back as it was written.
- The layout follows the image's first byte at all times. A write that changes it, even by wrapping, switches the layout and says so. No field is moved or converted.
- An image whose version has no layout still loads, with no warning of damage. Its only field is `version`, and `poke` is refused, since the page size is unknown.
- An image that's too short for its layout still loads, and the fields that it cuts off can't be read or written by name. A write that changes a byte of one lists it, with no values. A checksum whose range alone is cut off can still be read and written.
- An empty file is refused, and an image never changes size.
- A checksum is judged by the bytes as they stand, even if one that it covers is bad.

### Values
- A number with a leading zero is decimal. Hex is a number and not a bit pattern, so an `i8` refuses `0xff`.
- A decimal is written as the nearest half-precision value, and a tie as the even one. The write says that it rounded, and to what, and a read returns that value. A decimal that would round to infinity is refused. An infinity or a NaN is written by its bits.
- A text's length counts bytes, and it may fill its field with no zero after it. It's shown without its trailing zeros, and with `\xNN` for a byte that isn't printable ASCII.
- A copy looks for the field in the loaded image before it reads FILE. A value that doesn't fit gets `write`'s refusal, which doesn't name FILE, and no warning of damage. For one that fits, that warning comes before any question about wrapping.

### Files
- If `--image` is given more than once, the last one counts.
- `save FILE` makes that the image's file from then on.
- A save asks about bad checksums each time, before it looks at the file. It then asks if the file exists under another name than the image's, or has changed since it was loaded or saved.
- A save follows a symbolic link, but another hard link to the file keeps the old bytes.
- A file that `save` creates has mode 0666 less the umask, and one that's overwritten keeps its mode.
- With unsaved changes, `load` and `quit` ask first. The end of a script is then an error, and Ctrl-D warns once and leaves if it's pressed again before any other line.

### Input and output
- A file name or a value is the rest of the line, including any `#`. Quotes are part of a file's name, and `~` isn't expanded. Only a line that starts with `#` is a comment. A paste of several lines is refused.
- A script's last line is run even if it has no line ending.
- A script's answer is a blank line if it has only white space, of any kind, such as a no-break space. Between commands, a line is skipped if it has only spaces, tabs, carriage returns or form feeds.
- The line editor drops or replaces a byte that isn't UTF-8, so a text needs `\xNN` for one. Its history isn't kept between sessions.
- At a terminal, Ctrl-C and Ctrl-D answer a question with no, except that a dumb terminal takes Ctrl-D as an error.
- At a terminal, Ctrl-C doesn't end the shell, and doesn't stop a command that's running. Without the line editor, a line that's being read just as Ctrl-C comes is refused.
- Killing the shell or closing the terminal ends it without saving.
- The shell only notices a closed pipe when it next prints there, so that one command is still carried out, even if it's a `save`.
- Warnings, questions and errors go to standard error. If only that is redirected from the terminal, they're shown on the terminal too. A command whose warning can't be printed is refused.
