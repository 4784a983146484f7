# Boards whose firmware checks its configuration.
version 3
page 16

0x01  serial  text 9
0x0a  id_sum  sum8 0x00 0x09
0x0b  trim    i8
0x0e  body    crc32le 0x12 0x1f    # This covers cal, and lies across the end of a page.
0x12  gain    f16le
0x14  offset  f16le
0x16  cal     crc16be 0x12 0x15
