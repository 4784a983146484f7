# Reviews

## 2027-01-07, at 0f1ca93
One minor bug, of speed. I saw no panic, no lost data, and no answer that the spec rules out.

### Bug: setting every field of a large layout takes minutes
The input is the size that README.md names, a 512 KB image with 262,000 fields. There's no array type, so a calibration table needs a field for each entry.

    python3 -c "print('version 1\npage 256'); [print(2 + 2 * i, f'f{i}', 'f16le') for i in range(262000)]" > table.layout
    python3 -c "open('table.bin', 'wb').write(b'\1' + bytes(512 * 1024 - 1))"
    python3 -c "[print(f'write f{i} 1.5') for i in range(262000)]; print('save')" > fill
    tmp/main table.layout -i table.bin < fill > /dev/null

- **Right answer:** it ends in seconds. Starting up and listing all those fields takes 0.9 s, and filling a 512 KB image by a `poke` for each page takes 1.5 s.
- **What it did:** it saved the image after 299 s. Each doubling of the table takes about four times as long: 32,000 fields in 64 KB took 4.5 s, 65,000 took 21 s, and 131,000 took 83 s.

### For the owner to decide
I saw each of these, and don't count them as bugs. The documents give or imply the first four.

1. **A copy from an image whose version byte is damaged takes the wrong bytes, and nothing warns.** Flip one bit of good.bin, so that byte 0 is 2, and call it v2.bin. With the layouts for versions 1 to 3, on good.bin, `copy gain v2.bin` gives `gain: 1.5 (0x3e00) -> 35.875 (0x507c)`, which is half of a CRC. `seal`, `save` and `check` then pass with no question. Should a copy say which layout version it read FILE under, as `load` does?
2. **Damage is forgotten once it's saved under a version with no checksums.** Set byte 0x13 of good.bin to 0x7e, and call it bad.bin. On board.bin, `copy gain bad.bin` warns, but `save out.bin` asks nothing. After `load out.bin` and `write version 3`, `seal` asks nothing either, and the NaN has good checksums. Should that save ask?
3. **A script carries on after declining a `load`, and patches the old image.** On board.bin, `write gain 2`, `load old.bin`, `n`, `write serial X`, `save out.bin` saves board.bin's bytes with that serial, and exits with 0.
4. **A comment after a command becomes data,** though a layout file allows one there. `write serial SN-1 # new` stores `SN-1 # new`, and `save out.bin # c` makes a file with that whole name.
5. **A script that's cut short runs its last, partial line.** One that ends `save out.b` saves under that name.
6. **A file that `save` creates has mode 0600, whatever the umask.** With a umask of 022 or 0, `save new.bin` makes a file that a colleague's account can't read. No document says so. A file that's overwritten keeps its mode.
7. **Ctrl-C under `2>&1 | tee log` leaves the shell running unseen.** It ends `tee`, and the shell then took commands and printed nothing until `quit`. A `save` there changed the file, though NOTES.md says that a closed pipe ends the shell without saving. It did end so when I only closed the pipe.

### What I tried
- **Values:** 95,229 decimals on, just above and just below each midpoint between positive halves, against exact fractions. Odd signs and exponents, a decimal of 2 million digits, and texts with quotes, zeros, tabs and non-ASCII bytes.
- **Copies:** 745 between every pair of whole-number types, at the edges of their ranges and with pages of 1 to 24 bytes, against the spec's formula. Sources that were damaged, cut short, missing, a folder, a pipe or a loop of links.
- **Rules that meet:** a wrap onto the version byte, a copy of the version, and damage with a declined seal, save or load, or a change of version.
- **Files:** dangling links, names of 255 bytes or not in UTF-8, and a file that was replaced or removed after the load, or changed during the question. Standard streams that were closed or full. I ran as root, so I couldn't try a file that may not be written.
- **Input:** CR LF, a byte-order mark, and 4,000 short scripts of junk on short images, some with a spoiled layout. None panicked, though each stopped at its first error.
- **Terminals,** ordinary and dumb: completion, typing ahead into a question, pastes, Ctrl-C, Ctrl-D, Ctrl-Z and Ctrl-\\.
- **Size:** a `dump` of 64 MiB (2.4 s, 1 GB), 200 writes to it (3.6 s), one byte too many, and a wrapping write of 500,000 bytes.
