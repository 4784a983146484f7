# Notes

## Open questions about the spec
1. Is it enough to refuse a typed line by its length? If I paste too much at a terminal without the line editor, and erase some of it before Enter, the shell gets a shorter line and can't tell that it was cut. That breaks rule 14. The same goes for a line that's typed and erased ahead of the editor's prompt. Ruling it out would take the shell doing its own echo and erasing at all times.

## Rules that must always hold
1. A write puts each byte where the device would: byte i goes to the page's start plus (a + i) modulo the page size. No other byte changes.
2. No write that crosses a page boundary happens until I've been warned and have said yes.
3. Fields in one layout version never overlap.
4. Right after a write that didn't wrap, the field reads as the value written, and every other field of that layout reads as it did.
5. A value that doesn't fit its field is refused, and never cut down to fit. A calibration value is shown exactly, and rounded only once.
6. A save leaves the old file or the whole new image. No command throws away my unsaved changes, or overwrites a file that I didn't load, without a warning.
7. A script never runs past a question unless it answered with y, yes, n or no.
8. A script that stops at a question has changed no file since its last finished command.
9. Right after a seal, every checksum is ok, and no byte outside the checksums has changed. A seal never wraps.
10. An image with a checksum that isn't ok is never saved until I've been warned and have said yes.
11. Damage that an image came with is never sealed until I've been warned and have said yes.
12. After a copy that didn't wrap, the field reads as the value that FILE holds, and every other field reads as it did.
13. A copy changes no file.
14. No command runs on part of a line that I typed.
15. Once a command's output has been lost to a closed pipe, no later command runs.
16. A write's report and its wrap warning name every field that it changes.

## Other rules
- The layout version is the image's first byte alone.
- Each layout gives its page size.
- A field may lie across pages. A read doesn't wrap, so such a field doesn't read back as it was written.
- The layout follows the image's first byte at all times. A write that changes it, even by wrapping, switches the layout and says so. No field is moved or converted.
- An image whose version has no layout still loads. Its only field is `version`, and `poke` is refused, since the page size is unknown.
- An image that's too short for its layout still loads, and the fields that it cuts off can't be read or written by name. A write that changes a byte of one lists it, with no values. An empty file is refused. An image never changes size.
- A layout file with a mistake, or two files for one version, stop the shell from starting.
- A name has ASCII letters, digits, `_`, `.` and `-`, and its case matters.
- Flags may share a byte with other flags, but not with any other field. Writing one keeps the byte's other bits.
- A number with a leading zero is decimal. Hex is a number and not a bit pattern, so an `i8` refuses `0xff`.
- A decimal is written as the nearest half-precision value, and a tie as the even one. The write says that it rounded, and to what, and a read returns that value. A decimal that would round to infinity is refused. An infinity or a NaN is written by its bits.
- A text's length counts bytes, and it may fill its field with no zero after it. It's shown without its trailing zeros, and with `\xNN` for a byte that isn't printable ASCII.
- A checksum is ok only if the image has all of its bytes and its range, and it holds the right value for the bytes as they stand, even if one that it covers is bad. One whose range alone is cut off can still be read and written.
- `check` and `seal` are refused if the current version has no checksums, or no layout. `seal` is also refused, with no question, if a checksum is past the image's end.
- Only a yes to `Seal anyway?`, or loading a sound image, ends that question. Saving the image, mending it by hand and changing its version don't. A seal with nothing to change never asks.
- An image whose version has no layout gets no warning at its load. Once it has a known version, a seal asks, unless the bytes as loaded were all ok with just that version put in. So the first seal of an erased chip asks too.
- A move from one known version to another doesn't make a seal ask, since that's how a board is upgraded.
- A copy of a damaged value warns only if the value fits, and before any question about wrapping. Once it's written, seals ask as they do for a damaged image, even if there was a yes before the copy. A yes only counts for the damage that its warning named.
- A copy looks for the field in the loaded image before it reads FILE. A value that doesn't fit gets `write`'s refusal, which doesn't name FILE.
- `Save anyway?` is asked at every save of an image whose checksums aren't all ok under its current version, before the file is looked at.
- A file name or a value is the rest of the line, including any `#`. Quotes are part of a file's name, and `~` isn't expanded. Only a line that starts with `#` is a comment. A paste of several lines is refused.
- A script's last line is run even if it has no line ending.
- The line editor drops or replaces a byte that isn't UTF-8, so a text needs `\xNN` for one.
- If `--image` is given more than once, the last one counts.
- At a terminal, Enter alone, Ctrl-C and Ctrl-D answer a question with no, except that a dumb terminal takes Ctrl-D as an error.
- Without the line editor, an answer has the same limit on its length as a command, and a line that's being read just as Ctrl-C comes is refused.
- A script's answer is a blank line if it has only white space, of any kind, such as a no-break space. Between commands, a line is skipped if it has only spaces, tabs, carriage returns or form feeds.
- `save FILE` makes that the image's file from then on. Saving asks first if the file exists under another name than the image's, or has changed since it was loaded or saved. A save follows a symbolic link, but another hard link to the file keeps the old bytes.
- A file that `save` creates has mode 0666 less the umask, and one that's overwritten keeps its mode.
- No file of more than 64 MiB is loaded, copied from or overwritten. `load`, `copy` and `save` also refuse a pipe or a device, but `--image` may be a pipe.
- With unsaved changes, `load` and `quit` ask first. The end of a script is then an error, and Ctrl-D warns once and leaves if it's pressed again before any other line.
- At a terminal, Ctrl-C doesn't end the shell, and doesn't stop a command that's running. Killing the shell, closing the terminal, or closing a pipe that it prints to ends it without saving. That goes for standard error's pipe too, and after Ctrl-C. The shell only notices when it next prints there, so that one command is still carried out, even if it's a `save`.
- Warnings, questions and errors go to standard error. If only that is redirected from the terminal, they're shown on the terminal too. A command whose warning can't be printed is refused.
- History isn't kept between sessions.
