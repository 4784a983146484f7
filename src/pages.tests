// Returns what the write makes of three 4-byte pages of dots.
fn written(address: Size, text: Str) -> Text {
  var memory = copy "............".bytes
  Write { address, bytes: text.bytes, page_size: 4 }.apply(edit memory)
  memory.utf8_lossy()
}

test written {
  4, "abcd"      => "....abcd...."
  7, "a"         => ".......a...."
  6, "abc"       => "....c.ab...."
  7, "abcd"      => "....bcda...."
  5, "abcdefghi" => "....hifg...."
  11, "ab"       => "........b..a"
}

// The device as a datasheet has it: a counter that goes back to the page's start at its end.
test "every small write matches a model of the address counter" {
  for page_size in 1..=5 {
    for address in 0..13 {
      for size in 1..=12 {
        var expected = List.filled(20, u8(0)), counter = address, has_rolled_over = false
        bytes = List.filled_by(size, i => u8(i + 1))
        for i, byte in bytes {
          if i > 0 and counter % page_size == 0 {
            counter -= page_size
            has_rolled_over = true
          }

          expected[counter] = byte
          counter += 1
        }

        write = Write { address, bytes, page_size }
        var memory = List.filled(20, u8(0))
        write.apply(edit memory)
        expect memory == expected
        for (start, end) in [(0, 20), (3, 7), (address, address + 1)] {
          expect write.preview(List.filled(20, u8(0)), start, end) == expected[start..end]
        }

        expect write.wraps() == has_rolled_over
        for memory_size in 0..=20 {
          expect write.fits(memory_size) == expected[memory_size..].all(byte => byte == 0)
        }
      }
    }
  }
}
