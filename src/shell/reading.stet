// `read` and `dump`.
part of shell

fn Shell.show_field(self, name: Str) {
  claim if @image is some(image) {
    match rules.reading(name, @catalog, image.memory) {
      some(value) => succeeds and io.printed() == "{name} = {notation.show(value)}\n".bytes
      none => fails
    }
  }

  value = access.read_field(@loaded().memory, @field(name)) else panic("the image has the field")
  Console.print("{name} = {notation.show(value)}")
}

fn Shell.dump(self, span: Span?) {
  image = @loaded()
  address = span?.address else 0
  count = span?.count else image.memory.size
  bytes = image.memory.slice(address, address + count) else fail past_the_end("the span", image)
  Console.print(reports.hex_dump(address, bytes))
}
