// Working out an image's checksums, and judging the ones that it holds.
import crc { HighCrc }
import ./access
import ./coverage
import ./layouts { Field, Layout }
import ./values { Method, Value }

const crc8 = HighCrc.of(0x07, 8)
const crc16 = HighCrc.of(0x1021, 16)

fn compute(method: Method, bytes: [u8]) -> u32 {
  claim if method == :sum8 { result < 256 and (bytes.sum() + result) % 256 == 0 }

  match method {
    :sum8 => {
      var rest: u8 = 0
      for byte in bytes { rest = rest -% byte }
      rest
    }
    :crc8 => crc8.update_raw(0, bytes)
    :crc16le | :crc16be => crc16.update_raw(0xffff, bytes)
    :crc32le | :crc32be => crc.crc32(0, bytes)
  }
}

// Whether the image has all of a checksum and its range, and holds the right value in it. Any other
// field is ok.
pub spec fn is_ok(memory: [u8], field: Field) -> Bool {
  :checksum(checksum) = field.kind else return true
  checksum.last < memory.size
    and access.read_field(memory, field) is some(:checksum(held, _))
    and held == compute(checksum.method, memory[checksum.first..checksum.last + 1])
}

pub spec fn are_all_ok(memory: [u8], layout: Layout) -> Bool {
  every field in layout.fields { is_ok(memory, field) }
}

// What a checksum should hold, for the bytes as they stand. It's none if its range is cut off.
pub fn right_value(memory: [u8], field: Field) -> Value? {
  :checksum(checksum) = field.kind else panic("the field is a checksum")
  covered = try memory.slice(checksum.first, checksum.last + 1)
  :checksum(compute(checksum.method, covered), checksum.method.width)
}

pub type Verdict = ok | bad(held: Value, right: Value) | past_the_end
pub data Finding { name: Text, verdict: Verdict }

fn judge(memory: [u8], field: Field) -> Verdict {
  require field.kind is :checksum(_)
  claim (result == :ok) == is_ok(memory, field)

  held = access.read_field(memory, field) else return :past_the_end
  right = right_value(memory, field) else return :past_the_end
  if held == right { :ok } else { :bad(held, right) }
}

// Judges each of the layout's checksums, in address order.
pub fn check(memory: [u8], layout: Layout) -> List<Finding> {
  claim result.all(finding => finding.verdict == :ok) == are_all_ok(memory, layout)

  layout.fields.filter_map(field => {
    if field.kind is not :checksum(_) { return none }
    Finding { name: field.name, verdict: judge(memory, field) }
  })
}

// Finds the checksums that aren't ok, in address order.
pub fn faults(memory: [u8], layout: Layout) -> List<Finding> {
  claim result.is_empty() == are_all_ok(memory, layout)
  claim every field in layout.fields {
    is_ok(memory, field)
      or any fault in result { fault.name == field.name and fault.verdict != :ok }
  }

  check(memory, layout).filter(finding => finding.verdict != :ok)
}

// Whether a byte of `subject` is in the range of a checksum that isn't ok.
pub spec fn is_in_doubt(memory: [u8], layout: Layout, subject: Field) -> Bool {
  any field in layout.fields {
    field.kind is :checksum(checksum)
      and max(checksum.first, subject.address) <= min(checksum.last, subject.end() - 1)
      and not is_ok(memory, field)
  }
}

// Finds the checksums that aren't ok and whose range has a byte of `subject`, in address order.
pub fn faults_covering(memory: [u8], layout: Layout, subject: Field) -> List<Finding> {
  claim result.is_empty() == not is_in_doubt(memory, layout, subject)

  layout.fields.filter(field => coverage.covers(field, subject)).filter_map(field => {
    verdict = judge(memory, field)
    if verdict == :ok { none } else { Finding { name: field.name, verdict } }
  })
}
