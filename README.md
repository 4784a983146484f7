# eeprom

A shell that reads and writes the fields of an EEPROM image, and wraps at page boundaries as the device does.
