import ./layout_file
import ./values { Length }

test compute {
  :sum8, "123456789"    => 0x23
  :sum8, [0x80, 0x80]   => 0
  :crc8, "123456789"    => 0xf4
  :crc16le, "123456789" => 0x29b1
  :crc16be, "123456789" => 0x29b1
  :crc32le, "123456789" => 0xcbf4_3926
  :crc32be, "123456789" => 0xcbf4_3926
}

fn verdicts(memory: [u8]) -> List<Verdict> {
  layout = layout_file.parse("version 1\npage 4\n4 late crc16be 0 0\n1 early sum8 2 3")
  check(memory, layout).map(finding => finding.verdict)
}

test verdicts {
  [1, 0xfb, 2, 3, 0xf1, 0xd1] => [:ok, :ok]
  [1, 0xfb, 2, 3, 0xf1]       => [:ok, :past_the_end]
  [1, 0xfb, 2, 4]             => [:bad(:checksum(0xfb, :bits8), :checksum(0xfa, :bits8)), :past_the_end]
  [1, 0xfe, 2]                => [:past_the_end, :past_the_end]
}

// Only `bad` holds the wrong value.
fn fault_count(address: Size, length: Length) -> Int {
  layout = layout_file.parse("version 1\npage 4\n1 bad sum8 5 6\n2 good sum8 3 8")
  subject = Field { name: "subject", address, kind: :bytes(length) }
  faults_covering([1, 9, 0, 0, 0, 0, 0, 0, 0], layout, subject).size
}

test fault_count {
  3, 2 => 0
  3, 3 => 1
  3, 6 => 1
  6, 2 => 1
  7, 2 => 0
}
