test parse {
  ""                    => none
  "  # read gain"       => none
  " read\tgain "        => :read("gain")
  "load  board #7.bin"  => :load("board #7.bin")
  "write serial  A #7 " => :write("serial", "A #7")
  "quit"                => :quit
}

test "a mistyped command says what's wrong" {
  (line, message) = each(
    ("reed gain", "there's no command 'reed'; try help"),
    ("read", "usage: read FIELD"),
    ("read a b", "usage: read FIELD"),
    ("write gain", "usage: write FIELD VALUE"),
    ("load", "usage: load FILE"),
    ("quit now", "usage: quit"),
    ("load a\nquit", "give one command at a time"),
  )
  expect parse(line) fails Refusal { message: said } and said == message
}
