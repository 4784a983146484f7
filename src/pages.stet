// How the device carries out a write: it never leaves the page that it starts in.

pub type PageSize = Size where it >= 1

// One write to a device whose pages have `page_size` bytes.
pub data Write { address: Size, bytes: List<u8>, page_size: PageSize }

// The specification's formula for where byte i goes.
pub spec fn target(write: Write, i: Int) -> Int {
  write.address / write.page_size * write.page_size + (write.address + i) % write.page_size
}

// Whether the write turns the memory `was` into `now`. Each byte is where the formula says, and no
// other byte changes. A write of more than a page overwrites its own start, so only its last page
// of bytes is left.
pub spec fn is_carried_out(write: Write, was: [u8], now: [u8]) -> Bool {
  count = write.bytes.size
  now.size == was.size
    and every i in max(count - write.page_size, 0)..count {
      0 <= target(write, i) < now.size and now[target(write, i)] == write.bytes[i]
    }
    and every at in 0..now.size {
      now[at] == was[at] or any i in 0..count { target(write, i) == at }
    }
}

// Whether the first byte of the span and the last are in different pages.
pub spec fn crosses_boundary(write: Write) -> Bool {
  last = write.address + write.bytes.size - 1
  write.bytes.size > 0 and write.address / write.page_size != last / write.page_size
}

pub fn Write.page_start(self) -> Int { @address - @address % @page_size }

// The address just after the page.
pub fn Write.page_end(self) -> Int { @page_start() + @page_size }

pub fn span_wraps(address: Size, size: Size, page_size: PageSize) -> Bool {
  address % page_size + size > page_size
}

pub fn Write.wraps(self) -> Bool {
  claim result == crosses_boundary(self)

  span_wraps(@address, @bytes.size, @page_size)
}

// Whether every byte lands in a memory of this size, whose last page may be incomplete.
pub fn Write.fits(self, memory_size: Size) -> Bool {
  claim if @bytes.size > 0 {
    result == every i in 0..@bytes.size { target(self, i) < memory_size }
  }

  end = min(@address + @bytes.size, @page_end())

  // The byte just before any wrap lands highest.
  prove if @bytes.size > 0 { target(self, end - 1 - @address) == end - 1 }
  end <= memory_size
}

// The start and the end of a span that every byte lands in.
pub fn Write.reach(self) -> (Int, Int) {
  claim every i in 0..@bytes.size { result.0 <= target(self, i) < result.1 }

  if @wraps() { (@page_start(), @page_end()) } else { (@address, @address + @bytes.size) }
}

// Says which of the bytes is the last to land at this address, if any does.
pub fn Write.index_at(self, at: Size) -> Size? {
  claim match result {
    some(i) => @bytes.size - @page_size <= i < @bytes.size and target(self, i) == at
    none => every i in 0..@bytes.size { target(self, i) != at }
  }

  if at < @page_start() or at >= @page_end() { return none }
  last = @bytes.size - 1
  Size.of(last - (@address + last - at).floor_mod(@page_size))
}

// Returns what the memory would hold from `start` up to `end` after the write.
pub fn Write.preview(self, memory: [u8], start: Size, end: Size) -> List<u8> {
  require start <= end <= memory.size
  claim every now: List<u8> {
    if is_carried_out(self, memory, now) { result == now[start..end] }
  }

  var part = copy memory[start..end]
  (low, high) = @reach()
  for at in max(start, low)..min(end, high) {
    if @index_at(at) is some(i) { part[at - start] = @bytes[i] }
  }

  part
}

pub fn Write.apply(self, edit memory: [u8]) {
  require @fits(memory.size)

  claim is_carried_out(self, old memory, memory)

  // Whatever the formula says, no other page is harmed.
  claim every at in 0..memory.size {
    if at / @page_size != @address / @page_size { memory[at] == (old memory)[at] }
  }

  // A write that needs no warning is an ordinary one.
  claim if not @wraps() {
    every at in 0..memory.size {
      is_written = @address <= at < @address + @bytes.size
      memory[at] == if is_written { @bytes[at - @address] } else { (old memory)[at] }
    }
  }

  for i, byte in @bytes { memory[@page_start() + (@address + i) % @page_size] = byte }
}
