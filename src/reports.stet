// The text that the shell prints.
import unicode
import ./access
import ./layout_file
import ./layouts { Field, Layout }
import ./notation { show_address }

pub fn byte_count(count: Int) -> Text { count.with_noun("byte", "bytes") }

// Says which layout is in force, and whether the image is long enough for it.
pub fn layout_status(layout: Layout, memory_size: Size) -> Text {
  status = "layout version {layout.version}, with {layout.page_size}-byte pages"
  missing = layout.fields.count(field => field.end() > memory_size)
  if missing == 0 { return status }
  "{status}; the image is too short for {missing.with_noun("field", "fields")}"
}

fn field_row(field: Field, layout: Layout, memory: [u8]) -> List<Text> {
  value = access.read_field(memory, field).map(found => notation.show(found))
  wraps = field.address / layout.page_size != (field.end() - 1) / layout.page_size
  [
    show_address(field.address),
    field.name,
    layout_file.type_name(field.kind) + if wraps { " (wraps)" } else { "" },
    value else "(past the image's end)",
  ]
}

pub fn field_table(layout: Layout, memory: [u8]) -> Text {
  rows = layout.fields.map(field => field_row(field, layout, memory))
  unicode.format_table(rows, []).trim_suffix("\n")
}
