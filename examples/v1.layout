# The first boards.
version 1
page 16

0x01  serial     text 8
0x09  heater     flag 0
0x0a  gain       f16le
