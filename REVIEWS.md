# Reviews
Both bugs below are fixed, and the owner has settled every question. Three were faults, which are fixed too: the mode of a new file, Ctrl-C under `tee`, and `no field changes` for a field that's cut off. The rest stay as the shell behaves.

## 2027-01-07, at 0f1ca93
One minor bug, of speed. I saw no panic, no lost data, and no answer that the spec rules out.

### Bug: setting every field of a large layout takes minutes
The input is the size that README.md names, a 512 KB image with 262,000 fields. There's no array type, so a calibration table needs a field for each entry.

    python3 -c "print('version 1\npage 256'); [print(2 + 2 * i, f'f{i}', 'f16le') for i in range(262000)]" > table.layout
    python3 -c "open('table.bin', 'wb').write(b'\1' + bytes(512 * 1024 - 1))"
    python3 -c "[print(f'write f{i} 1.5') for i in range(262000)]; print('save')" > fill
    tmp/main table.layout -i table.bin < fill > /dev/null

- **Right answer:** it ends in seconds. Starting up and listing all those fields takes 0.9 s, and filling a 512 KB image by a `poke` for each page takes 1.5 s.
- **What it did:** it saved the image after 299 s. Each doubling of the table takes about four times as long: 32,000 fields in 64 KB took 4.5 s, 65,000 took 21 s, and 131,000 took 83 s.

### For the owner to decide
I saw each of these, and don't count them as bugs. The documents give or imply the first four.

1. **A copy from an image whose version byte is damaged takes the wrong bytes, and nothing warns.** Flip one bit of good.bin, so that byte 0 is 2, and call it v2.bin. With the layouts for versions 1 to 3, on good.bin, `copy gain v2.bin` gives `gain: 1.5 (0x3e00) -> 35.875 (0x507c)`, which is half of a CRC. `seal`, `save` and `check` then pass with no question. Should a copy say which layout version it read FILE under, as `load` does?
2. **Damage is forgotten once it's saved under a version with no checksums.** Set byte 0x13 of good.bin to 0x7e, and call it bad.bin. On board.bin, `copy gain bad.bin` warns, but `save out.bin` asks nothing. After `load out.bin` and `write version 3`, `seal` asks nothing either, and the NaN has good checksums. Should that save ask?
3. **A script carries on after declining a `load`, and patches the old image.** On board.bin, `write gain 2`, `load old.bin`, `n`, `write serial X`, `save out.bin` saves board.bin's bytes with that serial, and exits with 0.
4. **A comment after a command becomes data,** though a layout file allows one there. `write serial SN-1 # new` stores `SN-1 # new`, and `save out.bin # c` makes a file with that whole name.
5. **A script that's cut short runs its last, partial line.** One that ends `save out.b` saves under that name.
6. **A file that `save` creates has mode 0600, whatever the umask.** With a umask of 022 or 0, `save new.bin` makes a file that a colleague's account can't read. No document says so. A file that's overwritten keeps its mode.
7. **Ctrl-C under `2>&1 | tee log` leaves the shell running unseen.** It ends `tee`, and the shell then took commands and printed nothing until `quit`. A `save` there changed the file, though NOTES.md says that a closed pipe ends the shell without saving. It did end so when I only closed the pipe.

### What I tried
- **Values:** 95,229 decimals on, just above and just below each midpoint between positive halves, against exact fractions. Odd signs and exponents, a decimal of 2 million digits, and texts with quotes, zeros, tabs and non-ASCII bytes.
- **Copies:** 745 between every pair of whole-number types, at the edges of their ranges and with pages of 1 to 24 bytes, against the spec's formula. Sources that were damaged, cut short, missing, a folder, a pipe or a loop of links.
- **Rules that meet:** a wrap onto the version byte, a copy of the version, and damage with a declined seal, save or load, or a change of version.
- **Files:** dangling links, names of 255 bytes or not in UTF-8, and a file that was replaced or removed after the load, or changed during the question. Standard streams that were closed or full. I ran as root, so I couldn't try a file that may not be written.
- **Input:** CR LF, a byte-order mark, and 4,000 short scripts of junk on short images, some with a spoiled layout. None panicked, though each stopped at its first error.
- **Terminals,** ordinary and dumb: completion, typing ahead into a question, pastes, Ctrl-C, Ctrl-D, Ctrl-Z and Ctrl-\\.
- **Size:** a `dump` of 64 MiB (2.4 s, 1 GB), 200 writes to it (3.6 s), one byte too many, and a wrapping write of 500,000 bytes.

## 2027-01-07, at d973bc1
A second review of the same code, which looked where the first didn't. One minor bug, which takes a very long line. I saw no panic and no damaged save. I didn't run the first review's slow case again.

### Bug: on a dumb terminal, a long value is cut down with no warning

    printf 'version 1\npage 8192\n1 note text 4500\n' > t.layout
    python3 -c "open('t.bin', 'wb').write(b'\1' + bytes(8191))"
    TERM=dumb tmp/main t.layout -i t.bin

At the prompt, paste `write note ` and 4,400 x's, press Enter, and `save`. Then do the same with 5,000.

- **Right answer:** the first is stored whole, or else refused, and the second is refused. Rules 4 and 5 of NOTES.md say that a field reads as the value written, and that a value is never cut down. With `TERM=xterm`, the first is stored whole and the second is refused.
- **What it did:** both times it printed `wrote 4,500 bytes at 0x0001`, and saved 4,084 x's. Only a line's first 4,095 bytes count, so a `poke` of 3,000 bytes writes 2,044. An ordinary terminal does the same under `2>&1 | cat`.

### For the owner to decide
I saw each of these, and don't count them as bugs. The documents give or imply the first three.

1. **A save leaves another hard link with the old bytes, and doesn't say so.** After `ln h1.bin h2.bin`, patch and save h1.bin, and h2.bin still has the old gain. Should that save warn?
2. **Damage in a field that no checksum covers is copied with no warning, and `check` passes.** The example layout for version 3 has such a field. Set byte 0x0b of good.bin to 0xbd, and call it tr.bin. On good.bin, `copy trim tr.bin` gives `trim: -3 -> -67`, and every checksum is ok. Should the shell say which fields aren't covered?
3. **A write to a field that the image cuts off is reported as `no field changes`.** On the first 32 bytes of board.bin, `poke 0x1e 01` changes the low byte of `cycles`, and prints that. The load does say that the image is too short for a field.
4. **At a terminal, a byte that isn't UTF-8 changes the value, where a script refuses it.** With Latin-1's µ (0xb5), typing `write serial 10µF` stores `10F`, and a bracketed paste of it stores `10\xef\xbf\xbdF`. The write does show what it stored.
5. **Quotes become part of a file's name,** though `write` takes them off a text. `save "q q.bin"` makes a file whose name has both quotes.
6. **A second `--image` replaces the first, with no error.** `-i board.bin -i old.bin` loads old.bin alone.
7. **Scripts that fill many megabytes take minutes, even with no fields.** A `poke` for each 256-byte page takes 4 s for 1 MiB, 21 s for 4 MiB and 138 s for 16 MiB. One `poke` that fills 64 MiB, a line of 200 MB, takes 280 s. Those images are within the limit, but far larger than an EEPROM.

### What I tried
- **Permissions,** as root without the capabilities that override them: a read-only file, a link to one, a read-only folder and an unreadable file. Each was refused. A save into a folder that can't be listed worked.
- **Saves:** two shells saving one file at once, 150 times, and just one succeeded each time. 60 signals around a 16 MiB save always left the old image or the new, though a hidden temporary file can stay behind. Also a limit on file size, /dev/stdout, /dev/fd/3, the running script's own file, and names with a zero byte or a trailing slash.
- **Input:** the shell piped into itself, an image on standard input, a slow non-blocking pipe, lines that end in CR alone, an Intel HEX file as the image, and addresses and lengths up to 2^63 - 1.
- **Values:** all 65,536 halves as `fields` shows them, against exact decimals. 6,600 checksums, of every type and every length from 1 to 1,100, sealed at three page sizes and compared with Python's.
- **Terminals:** completion among names that share a start, after a change of version, and among 262,000 fields. History and its search, windows of 0 and 1 columns, each output redirected, 78 KB typed ahead, and pastes with tabs, control characters or CR LF. The terminal's settings were restored after `quit`, Ctrl-D and a closed pipe.
- **Size:** a million commands (15 s), 2 million flags (1 s), a wrap over 262,000 fields (6.5 s), and `fields` with one `bytes` field of 64 MiB (3.6 s, 3 GB).
