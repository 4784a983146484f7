// Carries out the shell's commands.
import io
import ./access
import ./catalog { Catalog }
import ./commands { Command, Refusal }
import ./dialog
import ./images { Image }
import ./layouts { Field, Layout }
import ./notation
import ./reports

pub type Shell { catalog: Catalog, image: Image? = none }

pub type Next = carry_on | leave

pub fn Shell.new(take catalog: Catalog) -> Shell { Shell { catalog } }

fn Shell.loaded(self) -> read Image {
  @image else fail Refusal { message: "no image is loaded; use load FILE" }
}

// This follows the image's first byte, as the firmware does, even when a write changes it.
fn Shell.layout(self) -> read Layout { @catalog.layout(@loaded().version()) }

fn Shell.layout_status(self) -> Text {
  image = @loaded()
  if not @catalog.has(image.version()) {
    return "no layout was given for version {image.version()}, so the only field is version"
  }

  reports.layout_status(@layout(), image.memory.size)
}

// Finds a field that the image has all of.
fn Shell.field(self, name: Str) -> Field {
  image = @loaded()
  field = @layout().fields.first_where(each => each.name == name)
    else fail Refusal { message: "there's no field '{name}' under version {image.version()}" }

  if field.end() > image.memory.size {
    size = reports.byte_count(image.memory.size)
    fail Refusal { message: "{name} runs past the end of the image, which has {size}" }
  }

  field
}

fn Shell.load(edit self, file_name: Str) {
  image = Image.load(file_name) catch e {
    fail match e {
      io.Error(cause) => Refusal { message: "can't load {cause.unquoted()}" }
      images.EmptyImage(_) => Refusal { message: "can't load {file_name}: it's empty" }
    }
  }

  size = reports.byte_count(image.memory.size)
  @image = image
  dialog.say("loaded {file_name} ({size}): {@layout_status()}")
}

fn Shell.show_field(self, name: Str) {
  value = access.read_field(@loaded().memory, @field(name)) else panic("the image has the field")
  Console.print("{name} = {notation.show(value)}")
}

pub fn Shell.run(edit self, command: Command) -> Next {
  match command {
    :load(file_name) => @load(file_name)
    :fields => Console.print(reports.field_table(@layout(), @loaded().memory))
    :read(name) => @show_field(name)
    :help => Console.print(commands.help())
    :quit => return :leave
  }

  :carry_on
}
