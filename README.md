# eeprom

This is a shell for firmware engineers who inspect and patch the EEPROM images of returned boards. It reads and writes an image's fields by name. The image's first byte is its layout version, and your layout files say where the fields live under each version. A write that runs past the end of a page wraps to that page's start, as it does on the device, so the shell shows what it would change and asks first.

To patch an image, build the shell, and start it with your layouts and the image. From the project's top folder, this example changes one field, declines a write that would wrap, and saves the result as a new file.

    stet release -o out/eeprom
    out/eeprom examples/*.layout --image examples/board.bin

```
loaded examples/board.bin (64 bytes): layout version 2, with 16-byte pages
eeprom> read gain
gain = 1.5 (0x3e00)
eeprom> write offset 0.1
0.1 rounds to 0.0999755859375 (0x2e66) in half precision
wrote 2 bytes at 0x0012
  offset: -0.25 (0xb400) -> 0.0999755859375 (0x2e66)
eeprom> write cycles 88
warning: writing 4 bytes at 0x001e runs past the end of page 0x0010-0x001f.
The last 2 bytes will wrap to 0x0010-0x0011:
  gain: 1.5 (0x3e00) -> 0 (0x0000)
  cycles: 87 (0x57) -> 88 (0x58)
Write anyway? [y/N] n
nothing was written
eeprom> save patched.bin
saved patched.bin (64 bytes)
eeprom> quit
```

## Commands
Tab completes commands and field names, and the arrow keys bring back earlier lines.

| Command | What it does |
|-|-|
| `load FILE` | Loads a raw binary image. |
| `fields` | Lists every field, and marks those whose writes wrap. |
| `read FIELD` | Shows a field's value. |
| `write FIELD VALUE` | Sets a field, in one device write. |
| `copy FIELD FILE` | Sets a field to the value that it has in another image. |
| `dump [ADDRESS COUNT]` | Shows bytes in hex, or the whole image. |
| `poke ADDRESS BYTES` | Writes hex bytes, in one device write. Two pokes can set a field that lies across pages. |
| `check` | Says whether each checksum is ok, and is an error unless they all are. |
| `seal` | Sets every checksum to its right value. |
| `save [FILE]` | Saves the image. Until then, no file changes. |
| `help` | Lists the commands. |
| `quit` | Leaves the shell. |

You can pipe in a script, which stops at its first error. The line after a question is its answer, and has to be `y`, `yes`, `n` or `no`, in upper or lower case. A no declines that command, and the script carries on. Anything else there is an error, even a blank line or a comment, though those are skipped between commands. At a terminal, Enter alone answers no.

    printf 'write cycles 88\ny\nsave wrapped.bin\n' | out/eeprom examples/*.layout -i examples/board.bin

The exit code is 1 after such an error, and 2 if the arguments, a layout or the `--image` can't be used. If standard output or standard error is a pipe that closes, as when Ctrl-C ends `tee`, the shell ends without saving, and its exit code isn't 0. To log a session, use `2>&1 | tee -i log`, which outlives Ctrl-C.

## Limits
- A layout version is one byte, from 0 to 255. If your images have a wider one, only its first byte chooses the layout.
- An image has at most 64 MiB. A larger file isn't loaded, copied from or overwritten.
- `load`, `copy` and `save` refuse a pipe or a device, but `--image` may be a pipe.
- Where the line editor can't be drawn, as with `TERM=dumb` or under `2>&1 | cat`, a typed command or answer has at most 4,094 bytes. A longer one is refused, since the terminal may have cut it down. Scripts and the line editor take longer lines, though the editor also refuses one that was typed before its prompt came up and may have been cut. If you erase part of a line after the terminal has cut it, the shell can't tell.
- If damage turned an image's version into another known one, whose checksums are all ok or which has none, the shell can't tell. A seal doesn't ask after a move from one known version to another, since that's how a board is upgraded.
- A copy only notices damage in FILE if a checksum that covers the field isn't ok.

## Layout files
There's one file for each version. It gives the version, the page size, and a line of `ADDRESS NAME TYPE` for each field, in any order. Byte 0 is always the field `version`.

    version 2
    page 16

    0x01  serial  text 11
    0x0c  heater  flag 0
    0x10  gain    f16le    # A comment.

| Type | A value to write |
|-|-|
| `u8`, `i8`, and `u16`, `i16`, `u32`, `i32`, `u64` or `i64` followed by `le` or `be` | `-3`, `0x1f` or `0b101` |
| `f16le`, `f16be` | `1.5`, `-2e-3`, or the bits, as in `0x3c00` |
| `flag BIT`, where bit 0 is the lowest | `on` or `1`, `off` or `0` |
| `text LENGTH`, padded with zeros | `SN-0042`, or in quotes with `\"`, `\\` and `\xNN` |
| `bytes LENGTH` | `02 00 5e 10 0a 07` |

## Checksums
A checksum is a field, `ADDRESS NAME TYPE FIRST LAST`, that covers the bytes at addresses FIRST to LAST, both included. Its range may include other checksums, but no byte of itself, even through those.

    0x0e  body  crc32le 0x12 0x1f
    0x16  cal   crc16be 0x12 0x15

| Type | Method | For the text 123456789 |
|-|-|-|
| `sum8` | Brings the bytes' sum to 0, modulo 256 | 0x23 |
| `crc8` | Polynomial 0x07, starting at 0, not reflected or inverted | 0xf4 |
| `crc16le`, `crc16be` | Polynomial 0x1021, starting at 0xffff, not reflected or inverted | 0x29b1 |
| `crc32le`, `crc32be` | As in zip files | 0xcbf43926 |

`write`, `copy` and `poke` never update a checksum, so seal a patch before you save it:

    out/eeprom examples/checksums/v3.layout

```
eeprom> load examples/checksums/good.bin
loaded examples/checksums/good.bin (32 bytes): layout version 3, with 16-byte pages
eeprom> write gain 2
wrote 2 bytes at 0x0012
  gain: 1.5 (0x3e00) -> 2 (0x4000)
eeprom> seal
sealed body: 0x507ccbaa -> 0x2f45b867
sealed cal: 0xbd3b -> 0x7e32
eeprom> check
id_sum: ok
body: ok
cal: ok
eeprom> save sealed.bin
saved sealed.bin (32 bytes)
```

A checksum is ok if it holds the right value, and the image has all of its bytes and its range. A load warns of each one that isn't ok, and `save` warns and asks if there's any under the image's current version. To make a bad image on purpose, `write` a checksum like an unsigned number.

Sealing a damaged image would hide the damage. So a seal that has anything to change asks first in three cases, until you've said yes:
- A checksum wasn't ok when the image was loaded.
- The image came with a version that has no layout, as an erased chip does, and putting in its current version alone wouldn't have made its checksums ok.
- A value was copied in, and a checksum that covered it in the other image wasn't ok.

A seal does a checksum that's covered before one that covers it, with one device write for each page, so it never wraps. It's refused, with no question, if the image cuts off a checksum or its range. Both `check` and `seal` are refused if the version has no checksums, or no layout.

## Copying from another image
`copy FIELD FILE` takes the value that the field of that name has in FILE, under FILE's own layout version. FILE is read as it stands on disk, and never changed.

    out/eeprom examples/*.layout --image examples/board.bin

```
loaded examples/board.bin (64 bytes): layout version 2, with 16-byte pages
eeprom> copy serial examples/old.bin
wrote 11 bytes at 0x0001
  serial: "SN-004217" -> "SN-0007"
eeprom> copy gain examples/old.bin
wrote 2 bytes at 0x0010
  gain: 1.5 (0x3e00) -> 1.099609375 (0x3c66)
eeprom> save replacement.bin
saved replacement.bin (64 bytes)
```

Both fields have to be whole numbers, or both half-precision, flags, texts or bytes. Their address, width, sign, byte order and bit may differ. A half-precision value keeps its exact bits, and a text is taken without its trailing zeros. A checksum can't be copied. From there it's a `write`: it's refused if the value doesn't fit, and asks first if it would wrap.

If a checksum that covers the field in FILE isn't ok, the value may be damaged. The copy warns of that checksum, and `seal` then asks first.

## What's proved
`stet prove` proves everything in this list. Most of it is claimed of `Shell.run` (src/shell.stet), which carries out every command, or of the functions that it calls. The proofs start once a line or a layout has been read, and they don't rule out a crash.

- **Where bytes land.** A `write`, a `copy` or a `poke` at address a puts byte i at the page's start plus (a + i) modulo the page size, and changes no other byte. Only these commands, `load` and `seal` change the image.
- **Wrapping.** A write that crosses a page boundary is only made after its whole warning has been printed (src/dialog.stet) and you've said yes. Any other valid write is made without a question.
- **Reports.** A write's warning and its report are built from a list that leaves out no field that changes, even one that the image cuts off (src/access.stet).
- **No overlap.** No bit belongs to two fields of one layout (src/layouts.stet).
- **Reading back.** After a `write` that didn't wrap, `read` prints the value written. After such a `copy`, the field reads as it does in FILE, apart from a text's trailing zeros. The layout's other fields hold what they did.
- **Copying.** A `copy` is refused if FILE can't be loaded, either image lacks the field or cuts it off, the sorts differ, either is a checksum, or the value doesn't fit. Otherwise it's only refused if its warning can't be printed, or its question gets no answer.
- **Values.** A field's bytes stand for its value in its type's byte order and sign (src/values.stet). A whole number, a checksum, a text or a list of bytes is stored whole or refused (src/notation.stet).
- **Checking.** `check` succeeds just if the image's version has checksums and they're all ok. A `sum8` brings the sum to 0 (src/checksums.stet).
- **Sealing.** After a `seal` that wasn't refused or declined, every checksum is ok, and no other byte has changed. None of its writes wraps. It's only refused if there are no checksums, one is cut off, or its question can't be asked or gets no answer.
- **Damage.** If a checksum isn't ok, a load warns, and a save takes a warning and a yes. A seal takes a warning and a yes in the three cases under Checksums, until you've given that yes or loaded another image.
- **Files.** `load` gives the bytes of the named file. Only `save` changes a file, by handing the whole image to the library's safe replace. That takes a yes, unless the file was missing, or was the image's own and unchanged.
- **Limits.** `load`, `copy` and `save` read no more than 64 MiB of a file, and look first that it isn't a pipe or a device.
- **Unsaved changes.** `load` and `quit` only drop them after a yes. The end of the input is an error while there are any, unless it comes twice in a row (src/main.stet).
- **Scripts.** A script only gets past a question if its next line is y, yes, n or no (src/dialog.stet). Otherwise that command changes no file, and no more lines are read (src/main.stet).
- **Closed pipes.** No command runs once standard output is known to have lost anything to a closed pipe, and the shell asks about that before each one (src/main.stet).
- **Refusals.** A command that's refused leaves the image as it was.

## What's only tested
Nothing in this list is proved.

- **Input.** Tests cover reading commands and layout files, completion, Ctrl-C, and refusing a line that may have been cut. That includes a layout's page size, its unique names, the size of each type, and finding a checksum that covers itself.
- **Output.** Tests cover the wording of all that's printed, how a value is spelled, `dump`, and that a report lists no field that didn't change.
- **Half precision.** Rounding a decimal is tested on every finite value, and on both sides of every midpoint. Tests also cover refusing one that's too large.
- **CRCs.** They're compared with the table's values and with a slow model, and the wider ones with Python's.
- **Damage.** Tests cover the warning that a copy gives, and that a sound image gets no question.
- **Files.** Saving is tested against kills, power cuts, failing disks and a second shell. Tests also cover modes, links, and that a file which can be read or written isn't refused.
- **Stopping.** Tests cover the exit codes, that a script accepts those four answers and stops at any other error, that a terminal stays open after an error, and that a closed pipe on either output ends the shell.
- **Size.** Tests run the built program on an image of 64 MiB, and on layouts of 262,000 fields.

Every write also checks, as it runs, that its value fits the field and that it lands inside the image.

`stet test --scripts` runs all of the tests. Those in src/end_to_end/ run whole sessions on a simulated machine, and compare random ones with a model of the specification. Those in test/ run the built program, at a real terminal where that matters.
