// The shell's command language.
import extra/term_ui as ui
import ./layouts { Field }
import ./notation
import ./refusals { Refusal }

pub table Verb | operands: Str     | purpose: Str {
  load         | "FILE"            | "load an image"
  fields       | ""                | "list every field, with its place and its value"
  read         | "FIELD"           | "show a field's value"
  write        | "FIELD VALUE"     | "set a field"
  copy         | "FIELD FILE"      | "set a field to the value that it has in another image"
  dump         | "[ADDRESS COUNT]" | "show bytes in hex, or the whole image"
  poke         | "ADDRESS BYTES"   | "write hex bytes at an address"
  check        | ""                | "say whether each checksum is ok"
  seal         | ""                | "set every checksum to its right value"
  save         | "[FILE]"          | "save the image, to its own file or another"
  help         | ""                | "show this list"
  quit         | ""                | "leave the shell"
}

pub data Span { address: Size, count: Size }

pub type Command =
  | load(file_name: Text)
  | fields
  | read(field: Text)
  | write(field: Text, value: Text)
  | copy(field: Text, file_name: Text)
  | dump(Span?)
  | poke(address: Size, bytes: List<u8>)
  | check
  | seal
  | save(file_name: Text?)
  | help
  | quit

fn Verb.usage(self) -> Text { "{@name} {@operands}".trim() }

pub fn help() -> Text {
  Verb.all.map(verb => "{verb.usage().pad_end(24)}{verb.purpose}").join("\n")
}

const blanks = ascii_set(" \t")

// Returns the first word, and the rest without the blanks around it.
fn split_word(text: Str) -> (Str, Str) {
  end = text.find_in(blanks) else text.size
  (text[..end], text[end..].trim())
}

// A file's name or a value is the rest of the line, so it needs no quotes for its spaces.
fn parse_operands(verb: Verb, rest: Str) -> Command? {
  count = rest.words().count()
  (first, others) = split_word(rest)
  match verb {
    :load => if count >= 1 { :load(rest) } else { none }
    :fields => if count == 0 { :fields } else { none }
    :read => if count == 1 { :read(rest) } else { none }
    :write => if count >= 2 { :write(first, others) } else { none }
    :copy => if count >= 2 { :copy(first, others) } else { none }
    :dump if count == 0 => :dump(none)
    :dump => {
      span = Span {
        address: try notation.parse_size(first),
        count: try notation.parse_size(others),
      }

      if span.count >= 1 { :dump(span) } else { none }
    }
    :poke if count < 2 => none
    :poke => :poke(try notation.parse_size(first), try notation.parse_bytes(others))
    :check => if count == 0 { :check } else { none }
    :seal => if count == 0 { :seal } else { none }
    :save => :save(if count == 0 { none } else { rest })
    :help => if count == 0 { :help } else { none }
    :quit => if count == 0 { :quit } else { none }
  }
}

// Returns none for a blank line or a comment.
pub fn parse(line: Str) -> Command? {
  text = line.trim()
  if text.has('\n') { fail Refusal { message: "give one command at a time" } }
  if text.is_empty() or text.starts_with("#") { return none }

  (word, rest) = split_word(text)
  verb = Verb.from_name(word) else fail Refusal { message: "there's no command '{word}'; try help" }
  parse_operands(verb, rest) else fail Refusal { message: "usage: {verb.usage()}" }
}

// The words that may come after these ones.
fn next_words(earlier: [Str], fields: [Field]) -> List<Text> {
  match earlier {
    [] => Verb.all.map(verb => "{verb.name}")
    ["read" | "write" | "copy"] => fields.map(field => field.name)
    ["write", name] if fields.any(field => field.name == name and field.kind is :flag(_)) => [
      "on", "off",
    ]
    else => []
  }
}

pub fn complete(before_cursor: Str, fields: [Field]) -> ui.Completions {
  start = (before_cursor.bytes.find_last_where(byte => blanks.has(byte)) else -1) + 1
  ui.completions(before_cursor, blanks, next_words(before_cursor[..start].words().list(), fields))
}
