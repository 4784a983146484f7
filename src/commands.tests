test parse {
  ""                    => none
  "  # read gain"       => none
  " read\tgain "        => :read("gain")
  "load  board #7.bin"  => :load("board #7.bin")
  "write serial  A #7 " => :write("serial", "A #7")
  "copy gain  a #7.bin" => :copy("gain", "a #7.bin")
  "dump 0x10 4"         => :dump(Span { address: 16, count: 4 })
  "poke 3 0a0b ff"      => :poke(3, [10, 11, 255])
  "check"               => :check
  "seal"                => :seal
  "save"                => :save(none)
  "save new board"      => :save("new board")
  "quit"                => :quit
}

test "a mistyped command says what's wrong" {
  (line, message) = each(
    ("reed gain", "there's no command 'reed'; try help"),
    ("read", "usage: read FIELD"),
    ("read a b", "usage: read FIELD"),
    ("write gain", "usage: write FIELD VALUE"),
    ("copy gain", "usage: copy FIELD FILE"),
    ("dump 4", "usage: dump [ADDRESS COUNT]"),
    ("dump 4 0", "usage: dump [ADDRESS COUNT]"),
    ("poke 4", "usage: poke ADDRESS BYTES"),
    ("poke 4 abc", "usage: poke ADDRESS BYTES"),
    ("load", "usage: load FILE"),
    ("check cal", "usage: check"),
    ("seal cal", "usage: seal"),
    ("quit now", "usage: quit"),
    ("load a\nquit", "give one command at a time"),
  )
  expect parse(line) fails Refusal { message: said } and said == message
}

fn completed(text: Str) -> Text {
  fields = [
    Field { name: "gain", address: 1, kind: :half(:big) },
    Field { name: "gate", address: 3, kind: :flag(0) },
    Field { name: "trim", address: 4, kind: :bytes(1) },
  ]
  completions = complete(text, fields)
  "{text[..completions.start]}[{completions.candidates.join(" ")}]"
}

test completed {
  "wr"           => "[write]"
  "ch"           => "[check]"
  "se"           => "[seal]"
  " read  ga"    => " read  [gain gate]"
  "write "       => "write [gain gate trim]"
  "write gate o" => "write gate [off on]"
  "write gain "  => "write gain []"
  "read gain "   => "read gain []"
  "co"           => "[copy]"
  "copy ga"      => "copy [gain gate]"
  "copy gate "   => "copy gate []"
  "load é"       => "load []"
}
