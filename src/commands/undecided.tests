// Each reason that `find` has to be undecided, and the option that settles it.
import server/scenarios { CommandResult, read_file, run_command, write_file }
import /src/main {
  contest, decided, find_and_save, find_briefly, may_be_off, no_map, saved_map, undecided,
  width_contest, with_image,
}
import /src/samples { Sample, firmware, subjects }

test "a close contest saves no map" with scenarios {
  var sample = firmware()
  for at in sample.pointers.list() {
    sample.add_word(sample.layout.load(sample.image, at) + 0x1_0000)
  }

  with_image(sample.image, () => {
    expect run_command(find_and_save)
      == no_map(contest("32-bit big-endian at 0x08000000", "32-bit big-endian at 0x08010000"))
    expect read_file("map") is none
    expect run_command("find dump --save map --base 0x08010000").exit_code == 0
  })
}

test "nine pointers to the same strings are a close contest with ten" with scenarios {
  var sample = Sample(:be32, 0x0800_0000)
  names = sample.add_names(0x100)
  sample.add_table(names)
  sample.image.grow_to(0x228, 0)
  sample.base = 0x2000_0000
  for name in names[..9] { sample.add_pointer(name) }
  sample.image.grow_by(16, 0)

  with_image(sample.image, () => {
    expect run_command(find_and_save)
      == no_map(contest("32-bit big-endian at 0x08000000", "32-bit big-endian at 0x20000000"))
    expect read_file("map") is none
  })
}

test "a rival that was dropped as a twin still stops a leader that explains far less"
    with scenarios {
  // Each 16-bit pointer has a small number before it, and so reads as 32 bits at one of five bases.
  // Together those explain every pointer, but the best of them has only half.
  var sample = Sample(:be16, 0x4000)
  for i, target in sample.add_strings(48) {
    sample.add_word(if i % 2 == 0 { 1 } else { u64(2 + i % 8) })
    sample.add_pointer(target)
  }

  with_image(sample.image, () => {
    expect run_command(find_briefly)
      == undecided(contest("32-bit big-endian at 0x00014000", "16-bit big-endian at 0x4000"))
    expect run_command("find dump --width 16").exit_code == 0
  })
}

test "the report says why it's undecided" with scenarios {
  var sample = Sample(:le64, 0x40_0000)
  strings = sample.add_strings(60)
  sample.add_table(strings[..42])
  sample.layout = :le32
  sample.add_table(strings[42..])

  var counted = Sample(:be32, 0x40_0000)
  counted.add_table(counted.add_strings(40).map(text => text - 1))
  with_image(sample.image, () => {
    expect run_command(find_briefly) == undecided(
      width_contest(
        "32-bit little-endian at 0x00400000",
        "64-bit little-endian at 0x0000000000400000",
      )
    )

    write_file("counted", counted.image)
    expect run_command("find counted --top 0 --cite 0")
      == undecided(may_be_off("32-bit big-endian at 0x003fffff"))
  })
}

test "structures that hold a name don't decide on a base that's 12 bytes too low" with scenarios {
  var sample = Sample(:le32, 0x0800_0000), starts = List<Size>()
  sample.image.clear()
  for i, name in subjects.words().list() {
    sample.image.grow_to(i / 7 * 256 + i % 7 * 20, 0)
    starts.push(sample.image.size)
    for number in [i + 1, i % 4 + 1, 256 * (i % 3 + 1)] { sample.add_word(u64(number)) }
    sample.image.extend(name)
  }

  sample.image.grow_to(0x284, 0)
  for start in starts { sample.add_pointer(start) }

  with_image(sample.image, () => {
    leader = "32-bit little-endian at 0x07fffff4"
    expect run_command(find_and_save) == no_map(may_be_off(leader))
    expect read_file("map") is none
    expect run_command(find_and_save + " --base 0x07fffff4") == saved_map(leader, 20)
  })
}

test "64-bit pointers that are side by side are decided" with scenarios {
  var sample = Sample(:le64, 0x0800_0000)
  sample.add_table(sample.add_names())
  with_image(sample.image, () => {
    expect run_command(find_briefly) == decided("64-bit little-endian at 0x0000000008000000")
  })
}

test "32-bit structures with a 1 after each name aren't decided as 64-bit" with scenarios {
  var sample = Sample(:le32, 0x0800_0000)
  for i, name in sample.add_names() {
    sample.add_pointer(name)
    for number in [1, 100 + i, 1 + 7 * i] { sample.add_word(u64(number)) }
  }

  with_image(sample.image, () => {
    wide = "64-bit little-endian at 0x0000000108000000"
    expect run_command(find_and_save)
      == no_map(width_contest(wide, "32-bit little-endian at 0x08000000"))
    expect read_file("map") is none
    expect run_command(find_briefly + " --width 64") == decided(wide)
  })
}

test "16-bit structures with a 1 after each name aren't decided as 32-bit" with scenarios {
  var sample = Sample(:le16, 0x1000)
  starts = sample.add_texts(subjects.words().list(), breaks: [19])
  sample.image.grow_to(0x120, 0)
  for i, start in starts {
    sample.add_pointer(start)
    for number in [1, 0x1100 + 7 * i * i % 128, i] { sample.add_word(u64(number)) }
  }

  with_image(sample.image, () => {
    wide = "32-bit little-endian at 0x00011000"
    narrow = "16-bit little-endian at 0x1000"
    expect run_command(find_and_save) == no_map(width_contest(wide, narrow))
    expect read_file("map") is none

    // Five of the handlers pass for lone 16-bit pointers.
    expect run_command(find_and_save + " --width 16") == saved_map(narrow, 20, left_out: 5)
    expect run_command(find_briefly + each(" --width 32", " --base 0x11000")) == decided(wide)
  })
}

test "--order rules out the other byte order" with scenarios {
  with_image(firmware().image, () => {
    expect run_command("find dump --order big").exit_code == 0
    expect run_command("find dump --order little").exit_code == 1
  })
}

// A 16-bit ROM whose messages lie in four blocks of 256 bytes, with a table of them at `table_at`.
fn z80_rom(table_at: Size) -> List<u8> {
  var sample = Sample(:le16, 0x1000)
  sample.image.grow_to(18, 0)
  lines = subjects.words().map(subject => "{subject} is not responding")
  starts = sample.add_texts(lines.map(line => line[..]), breaks: [5, 11, 17])
  sample.image.grow_to(table_at, 0)
  for start in starts { sample.add_pointer(start) }
  sample.image.grow_to(0x398, 0)
  sample.image
}

test "a table at an odd offset is a close contest between the byte orders" with scenarios {
  with_image(z80_rom(0x361), () => {
    expect run_command(find_and_save + each("", " --width 16", " --base 0x1000", " --unaligned"))
      == no_map(contest("16-bit little-endian at 0x1000", "16-bit big-endian at 0x1000"))
    expect read_file("map") is none

    // The zero before the table and its first byte spell an address too.
    expect run_command(find_and_save + " --order little --unaligned")
      == saved_map("16-bit little-endian at 0x1000", 20, left_out: 1)
    expect run_command(find_briefly + " --order big") == decided("16-bit big-endian at 0x1000")
  })
}

test "both byte orders are ranked, the higher score first" with scenarios {
  report = """
    Undecided: a close contest between 16-bit little-endian at 0x1000 and 16-bit big-endian at 0x1000.

    rank  layout                base    score  strings  records  in tables  in lists
    1     16-bit little-endian  0x1000  27     20       0        20         0
    2     16-bit big-endian     0x1000  26     19       0        19         0

    """

  with_image(z80_rom(0x361), () => {
    expect run_command("find dump --top 2 --cite 0")
      == CommandResult { exit_code: 1, stdout: report }
  })
}

test "the same table at an even offset is decided" with scenarios {
  with_image(z80_rom(0x360), () => {
    expect run_command(find_and_save) == saved_map("16-bit little-endian at 0x1000", 20)
  })
}
