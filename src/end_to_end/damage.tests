// The warnings and questions about checksums that aren't ok, at a load, a save, a copy or a seal.
import server/scenarios { CommandResult, read_file_bytes, run_command, write_file }
import ../main {
  blank_error, body_is_bad, cal_is_bad, good, hurt, on_image, patched, with_examples,
}

const hurt_warnings = "warning: {body_is_bad}\nwarning: {cal_is_bad}\n"

test "a damaged image loads with a warning for each checksum, and no question" with scenarios {
  with_examples(() => {
    expect on_image("hurt.bin", "check\nsave out.bin") == CommandResult {
      exit_code: 1,
      stdout: "id_sum: ok\n{body_is_bad}\n{cal_is_bad}\n",
      stderr: "{hurt_warnings}error: not every checksum is ok\n",
    }

    expect read_file_bytes("out.bin") is none
    expect on_image("good.bin", "load hurt.bin\nload short_good.bin\nread body") == CommandResult {
      stdout: "loaded hurt.bin (32 bytes): layout version 3, with 16-byte pages\n"
        + "loaded short_good.bin (24 bytes): layout version 3, with 16-byte pages\nbody = 0x507ccbaa\n",
      stderr: "{hurt_warnings}warning: body: past the image's end\n",
    }
  })
}

const id_sum_question = "warning: id_sum: bad, holds 0x01 but should be 0x00\nSave anyway? [y/N]\n"

test "a bad checksum is only saved after a yes, which doesn't also overwrite a file"
    with scenarios {
  with_examples(() => {
    write_file("other.bin", "theirs")
    start = "write trim 1\nsave\nwrite serial SN-004218\nsave other.bin\n"
    stopped = on_image("good.bin", "{start}\nsave other.bin\ny\ny")
    expect stopped.exit_code == 1 and stopped.stderr == "{id_sum_question}{blank_error}"
    expect on_image("good.bin", "{start}y\nn").stdout.ends_with("nothing was saved\n")
    expect read_file_bytes("other.bin") == "theirs".bytes

    write_file("good.bin", good)
    result = on_image("good.bin", "{start}n\nsave other.bin\ny\ny")
    expect result.exit_code == 0
    expect result.stderr
      == "{id_sum_question.repeat(2)}warning: other.bin already exists.\nOverwrite it? [y/N]\n"
    expect result.stdout.ends_with("nothing was saved\nsaved other.bin (32 bytes)\n")
    expect read_file_bytes("other.bin") == patched(good, 0x09, [0x38, 0x01, 0x01])
  })
}

test "every save of a damaged or short image asks, even with no changes" with scenarios {
  (name, warnings) =
    each(("hurt.bin", hurt_warnings), ("short_good.bin", "warning: body: past the image's end\n"))
  with_examples(() => {
    result = on_image(name, "save out.bin\ny\nsave\ny")
    expect result.exit_code == 0
    expect result.stderr == warnings + "{warnings}Save anyway? [y/N]\n".repeat(2)
    expect read_file_bytes("out.bin") == read_file_bytes(name)
  })
}

const seal_question =
  "warning: this image's checksums weren't all ok when it was loaded.\n" + "Seal anyway? [y/N]\n"

test "damage is only sealed after a yes, and then the shell doesn't ask again" with scenarios {
  with_examples(() => {
    result = on_image("hurt.bin", "seal\nn\nseal\ny\nwrite gain 1.5\nseal\nsave out.bin")
    expect result.exit_code == 0 and result.stderr == hurt_warnings + seal_question.repeat(2)
    expect result.stdout.lines()[..3] == [
      "nothing was written",
      "sealed body: 0x507ccbaa -> 0x29f44bbc",
      "sealed cal: 0xbd3b -> 0x8a0b",
    ]
    expect read_file_bytes("out.bin") == good

    expect on_image("hurt.bin", "seal\n\nsave")
      == CommandResult { exit_code: 1, stderr: "{hurt_warnings}{seal_question}{blank_error}" }
    expect on_image("hurt.bin", "seal\ny").stderr
      .ends_with("has unsaved changes; end with save or quit\n")
    expect read_file_bytes("hurt.bin") == hurt
  })
}

test "only a yes or a sound image ends the question about damage" with scenarios {
  (name, script, asks) = each(
    ("hurt.bin", "save out.bin\ny", true),
    ("hurt.bin", "write gain 1.5\nseal\nsave", true),
    ("hurt.bin", "write version 2\nsave\nwrite version 3", true),
    ("hurt.bin", "write cal 0\nload good.bin\nn", true),
    ("hurt.bin", "seal\ny\nload hurt.bin\ny", true),
    ("good.bin", "load hurt.bin", true),
    ("hurt.bin", "load good.bin", false),
    ("hurt.bin", "seal\ny\nsave\nload hurt.bin", false),
    ("board.bin", "write version 3", false),
  )
  with_examples(() => {
    result =
      on_image(name, "{script}\nwrite offset 1\nseal\n{if asks { "y\n" } else { "" }}check\nsave")

    // A question that isn't expected would get `check` for its answer, and a stray y is no command.
    expect result.exit_code == 0
  })
}

test "mending a damaged version doesn't let a seal hide the rest of the damage" with scenarios {
  (image, asks) = each(
    (patched(hurt, 0, [0x83]), true),
    (List.filled(32, u8(0xff)), true),
    (patched(good, 0, [0x83]), false),
  )
  with_examples(() => {
    write_file("returned", image)
    answers = if asks { "n\nseal\ny\n" } else { "" }
    script = "write version 3\nwrite offset 1\nseal\n{answers}write gain 2\nseal\ncheck\nsave"
    result = on_image("returned", script)
    expect result.exit_code == 0 and result.stderr == seal_question.repeat(if asks { 2 } else { 0 })
  })
}

const source_warnings = "warning: hurt.bin: {body_is_bad}\nwarning: hurt.bin: {cal_is_bad}\n"
const copied_warning = "warning: a value was copied from an image whose checksums weren't all ok.\n"
const copied_question = "{copied_warning}Seal anyway? [y/N]\n"

test "damage that's copied from another image is only sealed after a warning and a yes"
    with scenarios {
  with_examples(() => {
    expect on_image("good.bin", "copy gain hurt.bin\nseal\nsave") == CommandResult {
      exit_code: 1,
      stdout: "wrote 2 bytes at 0x0012\n  gain: 1.5 (0x3e00) -> 1.75 (0x3f00)\n",
      stderr: "{source_warnings}{copied_question}error: expected y or n, but got 'save'\n",
    }

    expect read_file_bytes("good.bin") == good

    result = on_image("good.bin", "copy gain hurt.bin\nseal\nn\nseal\ny\nwrite gain 1.5\nseal")
    expect result.exit_code == 0 and result.stderr == source_warnings + copied_question.repeat(2)
  })
}

test "one question covers the damage that was loaded and the damage that was copied"
    with scenarios {
  with_examples(() => {
    result = on_image("hurt.bin", "copy gain hurt.bin\nseal\ny\nwrite gain 2\nseal\nsave")
    expect result.exit_code == 0
    expect result.stderr
      == hurt_warnings + source_warnings + seal_question.replace("Seal", "{copied_warning}Seal")
  })
}

test "a seal only asks about a copy that was made, of a value that a bad checksum covers"
    with scenarios {
  (name, script, asks) = each(
    ("good.bin", "copy gain short_good.bin", true),
    ("good.bin", "copy gain hurt.bin\nsave out.bin\ny", true),
    ("good.bin", "copy gain hurt.bin\ncopy trim good.bin", true),
    ("good.bin", "copy gain hurt.bin\nload good.bin\nn", true),
    ("hurt.bin", "seal\ny\ncopy gain hurt.bin", true),
    ("board.bin", "copy offset hurt.bin\nwrite version 3", true),
    ("across", "copy gain hurt.bin\ny\nwrite version 3", true),
    ("across", "copy gain hurt.bin\nn\nwrite version 3", false),
    ("good.bin", "copy serial hurt.bin\ncopy trim hurt.bin", false),
    ("good.bin", "copy gain hurt.bin\nload good.bin\ny", false),
  )
  with_examples(() => {
    write_file("v1", "version 1\npage 16\n0x1f gain f16le")
    write_file("across", concat([[1], List.filled(39, u8(0))]))
    result =
      on_image(name, "{script}\nwrite offset 1\nseal\n{if asks { "y\n" } else { "" }}check\nsave")
    expect result.exit_code == 0 and result.stderr.ends_with(copied_question) == asks
  })
}

test "a damaged value that doesn't fit is refused, with no warning" with scenarios {
  with_examples(() => {
    write_file("v6", "version 6\npage 16\n2 serial text 4")
    write_file("image", concat([[6], List.filled(15, u8(0))]))
    write_file("badid.bin", patched(good, 0x0a, [0]))
    result = run_command("v3 v6 -i image", input: "copy serial badid.bin")
    message = `serial takes at most 4 bytes of text, bare or in quotes with \", \\ and \xNN`
    expect result.exit_code == 1 and result.stderr == "error: {message}\n"
  })
}

// Under version 3, the image came with nothing wrong but its version. Under 5, it came damaged.
test "a yes only counts for the damage that its warning named" with scenarios {
  with_examples(() => {
    write_file("v5", "version 5\npage 16\n0x0a id_sum sum8 0x00 0x09")
    write_file("lost.bin", patched(good, 0, [0x83]))
    script = "write version 3\ncopy gain hurt.bin\nseal\ny\n"
      + "write version 5\nseal\ny\n"
      + "write version 3\nseal\nsave out.bin"
    result = run_command("v3 v5 -i lost.bin", input: script)
    expect result.exit_code == 0
    expect result.stderr == source_warnings + copied_question + seal_question
    expect read_file_bytes("out.bin")
      == patched(patched(hurt, 0x0e, [0xbc, 0x4b, 0xf4, 0x29]), 0x16, [0x8a, 0x0b])
  })
}
