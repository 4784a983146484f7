# eeprom

A shell that reads and writes the fields of an EEPROM image by name. The image's first byte is its layout version, and your layout files say where the fields live under each version. A write that runs past the end of a page wraps to that page's start, as it does on the device, so the shell shows what it would change and asks first.

    stet release -o out/eeprom
    out/eeprom examples/*.layout --image examples/board.bin

```
loaded examples/board.bin (64 bytes): layout version 2, with 16-byte pages
eeprom> read gain
gain = 1.5 (0x3e00)
eeprom> write offset 0.1
0.1 rounds to 0.0999755859375 (0x2e66) in half precision
wrote 2 bytes at 0x0012
  offset: -0.25 (0xb400) -> 0.0999755859375 (0x2e66)
eeprom> write cycles 88
warning: writing 4 bytes at 0x001e runs past the end of page 0x0010-0x001f.
The last 2 bytes will wrap to 0x0010-0x0011:
  gain: 1.5 (0x3e00) -> 0 (0x0000)
  cycles: 87 (0x57) -> 88 (0x58)
Write anyway? [y/N] n
nothing was written
eeprom> save patched.bin
saved patched.bin (64 bytes)
eeprom> quit
```

## Commands
Tab completes commands and field names, and the arrow keys bring back earlier lines.

| Command | What it does |
|-|-|
| `load FILE` | Loads a raw binary image. |
| `fields` | Lists every field, and marks those whose writes wrap. |
| `read FIELD` | Shows a field's value. |
| `write FIELD VALUE` | Sets a field, in one device write. |
| `dump [ADDRESS COUNT]` | Shows bytes in hex, or the whole image. |
| `poke ADDRESS BYTES` | Writes hex bytes, in one device write. Two pokes can set a field that lies across pages. |
| `save [FILE]` | Saves the image. Until then, no file changes. |
| `help`, `quit` | |

You can pipe in a script, which stops at its first error. The line after a question is its answer, and has to be `y`, `yes`, `n` or `no`, in upper or lower case. A no declines that command, and the script carries on. Anything else there is an error, even a blank line or a comment, though those are skipped between commands. At a terminal, Enter alone answers no.

    printf 'write cycles 88\ny\nsave wrapped.bin\n' | out/eeprom examples/*.layout -i examples/board.bin

The exit code is 1 after such an error, and 2 if the arguments, a layout or the `--image` can't be used.

## Limits
- A layout version is one byte, from 0 to 255. If your images have a wider one, only its first byte chooses the layout.
- An image has at most 64 MiB. A larger file is neither loaded nor overwritten.

## Layout files
There's one file for each version. It gives the version, the page size, and a line of `ADDRESS NAME TYPE` for each field, in any order. Byte 0 is always the field `version`.

    version 2
    page 16

    0x01  serial  text 11
    0x0c  heater  flag 0
    0x10  gain    f16le    # A comment.

| Type | A value to write |
|-|-|
| `u8`, `i8`, and `u16`, `i16`, `u32`, `i32`, `u64` or `i64` followed by `le` or `be` | `-3`, `0x1f` or `0b101` |
| `f16le`, `f16be` | `1.5`, `-2e-3`, or the bits, as in `0x3c00` |
| `flag BIT`, where bit 0 is the lowest | `on` or `1`, `off` or `0` |
| `text LENGTH`, padded with zeros | `SN-0042`, or in quotes with `\"`, `\\` and `\xNN` |
| `bytes LENGTH` | `02 00 5e 10 0a 07` |

## What's proved
Most of these are claims of `Shell.run`, which carries out every command (src/shell.stet), and of what it calls. No other code calls the image's one write method, or changes a file. The proofs start from a parsed command and parsed layouts, so reading a command line or a layout file, page size included, is only tested.

- **Where bytes land.** A `write` or a `poke` puts byte i at the page's start plus (a + i) modulo the page size, and changes no other byte. Where a long write lands on a byte twice, the later one stays. The page size is that of the layout for the image's first byte, as the command begins. No other command but `load` changes a byte.
- **The warning.** A write that crosses a page boundary is made only after each line of its warning has been printed, and the answer was yes. Printed means written to standard error without a failure, or sent to standard output if that alone leads to the terminal that you type at (src/dialog.stet). Any other valid write is made without a question. The list of changes that the warning is built from leaves out no field that the image has all of. That it lists nothing else is only tested, and so are the warning's words, and reading the answer from the input.
- **No overlap.** No bit belongs to two fields of one layout (src/layouts.stet). How many bytes each type takes is only tested, and so is that names are unique.
- **Reading back.** After a `write` that didn't wrap, `read` of that name prints the value written, even if it's the version. The other fields of that layout hold what they did. How a value is spelled, when it's typed or shown, is only tested.
- **Values.** A field's bytes stand for its value in the byte order and sign that its type gives (src/values.stet). Once it's been read from the line, a whole number, a text or a list of bytes is stored whole or refused, and is never cut down (src/notation.stet).
- **Files.** `load` gives the bytes that were read from the named file. Only `save` changes a file, and all it does is hand the whole image to the library's safe replace. That takes a yes, unless the file was missing, or was the image's own and unchanged. A `load`, and the look at what a `save` would overwrite, read no more than 64 MiB, and never what was just seen to be a pipe or a device. What a crash or a second shell does to a save is only tested.
- **Unsaved changes.** `load` and `quit` only drop them after a yes, and the end of the input is refused unless it comes twice in a row (src/main.stet). That the shell then stays, or that a script exits with 1, is only tested, as are Ctrl-C and the words of the warnings about files and unsaved changes.
- **A script's answers.** A script only gets past a question if the one line that it then reads is y, yes, n or no (src/dialog.stet). Otherwise that command changes no file, no more lines are read, and the loop over commands ends with 1 or fails (src/main.stet). That the program then exits with 1, that those four answers are always accepted, and the error's words are only tested.
- **Refusals.** A command that's refused leaves the image in the shell as it was.

## What's checked at run time, or only tested
- That a value fits its field, and that a write lands inside the image, are checked on every write.
- Half-precision decimals are tested on every finite value, and on both sides of every midpoint.
- Saving is tested against kills, power cuts, failing disks and a second shell.
- Generated sessions are compared with a model of the specification, in every line that's printed and every file that's saved (src/model_session.tests). Each has three random layouts, with fields of every type and pages of 1 to 256 bytes, and switches among them by loads and writes. At a terminal, they include refused commands. Scripts are also run with a blank line, or another that's no answer, after a random question.
- Completion and `dump` are tested on examples. Scripts try the built program at a real terminal, with standard error redirected or full, on a 512 KB image with 262,000 fields, and on one of 64 MiB.
