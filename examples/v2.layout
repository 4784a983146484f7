# Boards with a network port.
version 2
page 16

0x01  serial     text 11
0x0c  heater     flag 0
0x0c  debug      flag 7
0x0d  trim       i8
0x10  gain       f16le
0x12  offset     f16le
0x14  mac        bytes 6
0x1a  hours      u32le
0x1e  cycles     u32le    # This lies across the end of a page.
