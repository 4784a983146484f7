// The text that the shell prints.
import unicode
import ./access { Change }
import ./checksums { Finding }
import ./damage { Origin }
import ./layout_file
import ./layouts { Field, Layout }
import ./notation { show_address }
import ./pages { Write }

pub fn byte_count(count: Int) -> Text { count.with_noun("byte", "bytes") }

// Says which layout is in force, and whether the image is long enough for it.
pub fn layout_status(layout: Layout, memory_size: Size) -> Text {
  status = "layout version {layout.version}, with {layout.page_size}-byte pages"
  missing = layout.fields.count(field => field.end() > memory_size)
  if missing == 0 { return status }
  "{status}; the image is too short for {missing.with_noun("field", "fields")}"
}

fn field_row(field: Field, layout: Layout, memory: [u8]) -> List<Text> {
  value = access.read_field(memory, field).map(found => notation.show(found))
  wraps = pages.span_wraps(field.address, field.kind.size(), layout.page_size)
  [
    show_address(field.address),
    field.name,
    layout_file.type_name(field.kind) + if wraps { " (wraps)" } else { "" },
    value else "(past the image's end)",
  ]
}

pub fn field_table(layout: Layout, memory: [u8]) -> Text {
  rows = layout.fields.map(field => field_row(field, layout, memory))
  unicode.format_table(rows, []).trim_suffix("\n")
}

const bytes_per_row = 16

// `address` is where the bytes start.
pub fn hex_dump(address: Size, bytes: [u8]) -> Text {
  var rows = List<Text>()
  for i, row in bytes.chunks(bytes_per_row) {
    hex = notation.show_bytes(row).pad_end(3 * bytes_per_row - 1)
    ascii = row.map(byte => if notation.is_printable(byte) { byte } else { '.' }).utf8_lossy()
    rows.push("{show_address(address + i * bytes_per_row)}  {hex}  |{ascii}|")
  }

  rows.join("\n")
}

fn show_span(start: Int, end: Int) -> Text {
  if end - start == 1 {
    show_address(start)
  } else {
    "{show_address(start)}-{show_address(end - 1)}"
  }
}

fn show_change(change: Change) -> Text {
  match change.effect {
    :set(before, after) => "{change.name}: {notation.show(before)} -> {notation.show(after)}"
    :past_the_end => "{change.name}: changes, but is past the image's end"
  }
}

fn change_lines(changes: [Change]) -> Text {
  if changes.is_empty() { return "  no field changes" }
  changes.map(change => "  {show_change(change)}").join("\n")
}

pub fn wrap_warning(write: Write, changes: [Change]) -> Text {
  (start, end) = (write.page_start(), write.page_end())
  excess = write.address + write.bytes.size - end
  landing = show_span(start, start + min(excess, write.page_size))
  own = if write.bytes.size > write.page_size { ", overwriting some of this write" } else { "" }
  """
    warning: writing {byte_count(write.bytes.size)} at {show_address(write.address)} runs past the end of page {show_span(start, end)}.
    The last {byte_count(excess)} will wrap to {landing}{own}:
    {change_lines(changes)}
    """
}

pub fn write_done(write: Write, changes: [Change]) -> Text {
  wrapped = if write.wraps() { ", wrapping" } else { "" }
  "wrote {byte_count(write.bytes.size)} at {show_address(write.address)}{wrapped}\n"
    + change_lines(changes)
}

pub fn finding_line(finding: Finding) -> Text {
  verdict: Text = match finding.verdict {
    :ok => "ok"
    :bad(held, right) => "bad, holds {notation.show(held)} but should be {notation.show(right)}"
    :past_the_end => "past the image's end"
  }

  "{finding.name}: {verdict}"
}

pub fn checksum_warnings(faults: [Finding]) -> Text {
  faults.map(fault => "warning: {finding_line(fault)}").join("\n")
}

pub fn source_warnings(file_name: Str, faults: [Finding]) -> Text {
  faults.map(fault => "warning: {file_name}: {finding_line(fault)}").join("\n")
}

const loaded_warning = "warning: this image's checksums weren't all ok when it was loaded."
const copied_warning = "warning: a value was copied from an image whose checksums weren't all ok."

// Says where the damage that a seal could hide came from.
pub fn damage_warning(origin: Origin) -> Text {
  match origin {
    :loaded => loaded_warning
    :copied => copied_warning
    :loaded_and_copied => "{loaded_warning}\n{copied_warning}"
  }
}

pub fn seal_done(changes: [Change]) -> Text {
  changes.map(change => "sealed {show_change(change)}").join("\n")
}
