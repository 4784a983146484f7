// Generated sessions, compared with models of the specification.
import codec
import server/scenarios { read_file_bytes, run_command, start_command, write_file }
import ../main { with_examples }
import ../model_session { Session }

type SmallPage = Int where 1 <= it <= 8
type Slot = Int where 0 <= it <= 4
type PokeAddress = Int where 1 <= it <= 15
type PokeBytes = List<u8> where 1 <= it.size <= 12
type Edit = field(Slot, [u8; 3]) | poke(PokeAddress, PokeBytes)
type Edits = List<(Edit, Bool)> where it.size <= 12

// The layout has five 3-byte fields after the version. Each edit comes with its answer, in case it
// wraps. A wrap may reach the version, so every version has that layout.
test "a session matches a model of the specification" (page: SmallPage, edits: Edits)
    with scenarios {
  var memory = List.filled(24, u8(0)), versions = Set.of([u8(0)])
  var script = "", reads = List<Text>(), question_count = 0
  for (change, says_yes) in edits {
    (address, bytes) = match change {
      :field(slot, value) => (1 + 3 * slot, copy value[..])
      :poke(at, given) => (Int(at), copy given[..])
    }

    target = if change is :field(slot, _) { "write f{slot}" } else { "poke {address}" }
    script.add("{target} {codec.hex(bytes)}\n")
    crosses = address / page != (address + bytes.size - 1) / page
    if crosses {
      script.add(if says_yes { "y\n" } else { "n\n" })
      question_count += 1
    }

    if says_yes or not crosses {
      for i, byte in bytes { memory[address / page * page + (address + i) % page] = byte }
      versions.add(memory[0])
    }

    for slot in 0..5 {
      script.add("read f{slot}\n")
      reads.push("f{slot} = {memory[1 + 3 * slot..][..3].map(byte => byte.hex(2)).join(" ")}")
    }
  }

  with_examples(() => {
    fields = List.filled_by(5, slot => "{1 + 3 * slot} f{slot} bytes 3").join("\n")
    for version in versions {
      write_file("l{version}", "version {version}\npage {page}\n{fields}")
    }

    write_file("image", List.filled(24, u8(0)))

    layouts = versions.map(version => "l{version}").join(" ")
    result = run_command("{layouts} -i image", input: "{script}save")
    expect result.exit_code == 0
    expect result.stdout.lines().filter(line => line.starts_with("f")).join("\n")
      == reads.join("\n")
    expect result.stderr.count("warning: ") == question_count
    expect read_file_bytes("image") == memory
  })
}

// Gives the scene a session that's been played out, on a machine with the files that it began with.
// Afterward, every file has to hold what the model's does, or be missing if the model's is.
fn with_session(seed: u64, makes_mistakes: Bool, scene: fn(edit Session)) {
  var session = Session(seed, makes_mistakes)
  with_examples(() => {
    for name, contents in session.files { write_file(name, contents) }
    session.play(60)
    names = session.files.keys()
    scene(edit session)
    for name in names { expect read_file_bytes(name) == session.files.get(name) }
  })
}

test "a script over three random layouts says and saves what the model does" (seed: u64)
    with scenarios {
  with_session(seed, makes_mistakes: false, (edit session) => {
    result = run_command("v1 v2 v3", input: session.text([:command, :answer]))
    expect result.stdout.lines() == session.text([:output]).lines()
    expect result.stderr.lines() == session.text([:error]).lines()
    expect result.exit_code == 0
  })
}

test "a script stops at any question that it doesn't answer, and saves no more" (seed: u64)
    with scenarios {
  with_session(seed, makes_mistakes: false, (edit session) => {
    exit_code = session.miss_an_answer()
    result = run_command("v1 v2 v3", input: session.text([:command, :answer]))
    expect result.exit_code == exit_code
    expect result.stdout.lines() == session.text([:output]).lines()
    expect result.stderr.lines() == session.text([:error]).lines()
  })
}

test "at a terminal, refused commands along the way change nothing" (seed: u64) with scenarios {
  with_session(seed, makes_mistakes: true, (edit session) => {
    process = start_command("TERM=dumb v1 v2 v3", has_terminal: true)
    process.type_text("{session.text([:command, :answer])}quit\n".replace("\n", "\r"))
    expect process.wait_for_exit(5m) == 0  // Each byte that's read takes some simulated time.
    expect process.terminal_output().lines() == "{session.screen()}eeprom> ".lines()
  })
}
