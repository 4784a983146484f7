# Notes

## Open questions about the spec
- **How wide is the layout version?** The spec only says that an image starts with it. Here it's the first byte.
- **What is "the value written" for a decimal that half precision can't hold, such as 0.1?** Here it's the nearest half-precision value. The write says that it rounded, and to what, and a read returns that value.
- **May a field lie across a page boundary?** Here it may, since that's how a write by name comes to wrap. A read doesn't wrap, as on the usual serial EEPROMs, so such a field doesn't read back as it was written.
- **Where does the page size come from?** Here each layout file gives it, since a new board may have a new chip.

## Rules that must always hold
1. A write puts each byte where the device would: byte i goes to the page's start plus (a + i) modulo the page size. No other byte changes.
2. No write that crosses a page boundary happens until I've been warned and have said yes.
3. Fields in one layout version never overlap.
4. Right after a write that didn't wrap, the field reads as the value written, and every other field reads as it did.
5. A value that doesn't fit its field is refused, and never cut down to fit. A calibration value is shown exactly, and rounded only once.
6. A save leaves the old file or the whole new image. Neither my unsaved changes nor a file that I didn't load is thrown away without a warning.
