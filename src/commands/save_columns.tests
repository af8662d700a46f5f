// What `--columns` adds to a map.
import server/scenarios { CommandResult, read_file, read_file_bytes, run_command, write_file }
import /src/main { decided, find_and_save, no_map, refused, saved_map, width_contest, with_image }
import /src/samples { Sample }

// Adds bytes up to `end` that are neither text, zeros nor addresses, as a stand-in for code.
fn Sample.add_code(edit self, end: Size) {
  while @image.size < end { @image.push(u8(@rng.between(0x0e, 0x1f))) }
}

// Adds ten names, and then 128 bytes of code at the next multiple of 256. Returns the offsets of
// the names and of ten handlers.
fn Sample.add_program(edit self) -> (List<Size>, List<Size>) {
  code: Size = @image.size.round_up(256)
  starts = @add_names(code)
  @add_code(code + 128)
  (starts, [1, 11, 19, 37, 45, 63, 77, 83, 101, 117].map(offset => Size(code + offset)))
}

// A table of {name, handler, number}.
fn commands(base: u64) -> List<u8> {
  var sample = Sample(:le32, base)
  (starts, handlers) = sample.add_program()
  for i, name in starts {
    sample.add_pointer(name)
    sample.add_pointer(handlers[i])
    sample.add_word(u64(3 + 7 * i))
  }

  sample.image
}

const find_columns = find_and_save + " --columns"

fn saved_with_columns(
  saved: Size,
  left_out: Size,
  added: Size,
  unsaved: Size,
  answer: Str = "32-bit little-endian at 0x08000000",
) -> CommandResult {
  CommandResult {
    stdout: saved_map(answer, saved, left_out).stdout
      + "Added from columns: {added}. Addresses not in the map: {unsaved}.\n",
  }
}

test "with --columns, handlers move with their names, even to a low base and back" with scenarios {
  with_image(commands(0x0800_0000), () => {
    expect run_command(find_columns) == saved_with_columns(20, left_out: 0, added: 10, unsaved: 0)

    to = u64(each(0x2000_0000, 0))
    expect run_command("relocate dump --map map --to {to} -o moved")
      == CommandResult { stdout: "Moved 20 pointers from base 0x08000000 to 0x{to.hex(8)}.\n" }
    expect read_file_bytes("moved") == commands(to)
    expect run_command("relocate moved --map map --to 0x08000000 -o back").exit_code == 0
    expect read_file_bytes("back") == commands(0x0800_0000)
  })
}

test "a vector table is a column, and stray addresses are comments" with scenarios {
  var sample = Sample(:le32, 0x0800_0000)
  sample.image.clear()
  sample.add_word(0x2000_1000)
  for handler in [0x201, 0x20b, 0x213][..] + [0; 7] + [0x225, 0, 0, 0x22d] + [0x23f; 6] {
    if handler == 0 { sample.add_word(0) } else { sample.add_pointer(handler) }
  }

  sample.image.grow_to(0x110, 0)
  for name in sample.add_program().0 { sample.add_pointer(name) }
  for (target, end) in [(0x17d, 0x2f0), (0x122, 0x338), (0x275, 0x344)] {
    sample.add_pointer(target)
    sample.add_code(end)
  }

  with_image(sample.image, () => {
    (option, outcome, lone_line) = each(
      ("", saved_with_columns(22, left_out: 1, added: 12, unsaved: 2), "# 0x0002f0 0x000122"),
      (" --lone", saved_with_columns(23, left_out: 0, added: 12, unsaved: 1), "0x0002f0 0x000122"),
    )

    expect run_command(find_columns + option) == outcome
    ending = "0x0002a4 0x000171\n0x0002a8 0x00017d # column\n{lone_line}\n# 0x000338 0x000275\n"
    expect read_file("map") is some(map) and map.ends_with(ending)
  })
}

test "three values and filler are no column, and nor are addresses 17 words apart" with scenarios {
  var sample = Sample(:le32, 0x0800_0000)
  (starts, handlers) = sample.add_program()
  for name in starts { sample.add_pointer(name) }
  sample.add_code(0x1ec)
  for handler in handlers[..3] + [handlers[3]; 5] { sample.add_pointer(handler) }
  sample.add_code(0x250)
  for i, handler in handlers[..8] {
    sample.add_pointer(handler)
    sample.add_code(sample.image.size + if i < 4 { 64 } else { 60 })
  }

  with_image(sample.image, () => {
    expect run_command(find_columns) == saved_with_columns(14, left_out: 0, added: 4, unsaved: 12)
  })
}

test "a column is enough for a map, and its lone pointer is saved" with scenarios {
  var sample = Sample(:be32, 0x0800_0000)
  strings = sample.add_strings(27)
  code = sample.image.size
  sample.add_lone_pointers(strings[1..])
  without_column = copy sample.image
  sample.add_table([code + 11, code + 19, strings[0], code + 37])

  with_image(sample.image, () => {
    expect run_command(find_columns) == saved_with_columns(
      4,
      left_out: 26,
      added: 4,
      unsaved: 26,
      answer: "32-bit big-endian at 0x08000000",
    )

    write_file("lone", without_column)
    outcome = run_command("find lone --save none --columns")
    expect outcome.exit_code == 2 and outcome == run_command("find lone --save none")
  })
}

test "64-bit addresses form a column, just above the lowest 1 MiB" with scenarios {
  var sample = Sample(:be64, 0x10_0000)
  (starts, handlers) = sample.add_program()
  for name in starts { sample.add_pointer(name) }
  sample.add_code(0x258)
  sample.add_table(handlers[..5])

  with_image(sample.image, () => {
    answer = "64-bit big-endian at 0x0000000000100000"
    expect run_command(find_columns)
      == saved_with_columns(15, left_out: 0, added: 5, unsaved: 0, answer: answer)
  })
}

test "a column at odd offsets takes --unaligned" with scenarios {
  var sample = Sample(:le32, 0x0800_0000)
  (starts, handlers) = sample.add_program()
  for name in starts { sample.add_pointer(name) }
  sample.add_code(0x201)
  sample.add_table(handlers)

  with_image(sample.image, () => {
    // Unaligned, the names' pointers read as well in the other byte order.
    (option, added) = each(("", 0), (" --unaligned --order little", 10))
    expect run_command(find_columns + option)
      == saved_with_columns(10 + added, left_out: 0, added: added, unsaved: 0)
  })
}

test "--columns doesn't take the ends of messages for a column" with scenarios {
  var sample = Sample(:le32, 0x006c_6900)
  for name in sample.add_names(0x90) { sample.add_pointer(name) }
  sample.add_word(5)
  for target in [0x41, 0x4b, 0x59, 0x67] { sample.add_pointer(target) }
  sample.add_word(6)
  sample.image.grow_to(0x120, 0)
  sample.image.extend("sensor fail\0burned coil\0bad stencil\0check anvil\0\u{1}\u{2}\u{3}\u{4}")

  with_image(sample.image, () => {
    answer = "32-bit little-endian at 0x006c6900"
    expect run_command(find_columns)
      == saved_with_columns(14, left_out: 0, added: 4, unsaved: 0, answer: answer)
    ending = "0x0000bc 0x000041 # column\n0x0000c0 0x00004b # column\n"
      + "0x0000c4 0x000059 # column\n0x0000c8 0x000067 # column\n"
    expect read_file("map") is some(map) and map.ends_with(ending)
  })
}

test "--columns is refused near either end of the address space" with scenarios {
  base = u64(each(0xf_0000, 0xffef_ff00))
  with_image(commands(base), () => {
    width = if base == 0xf_0000 { " --width 32" } else { "" }
    expect run_command(find_columns + width) == CommandResult {
      ..refused("no map was saved, since --columns can't tell addresses from numbers at this base"),
      stdout: decided("32-bit little-endian at 0x{base.hex(8)}").stdout,
    }

    expect read_file("map") is none
  })
}

test "32-bit structures at a low base take --width" with scenarios {
  with_image(commands(0xf_0000), () => {
    expect run_command(find_columns) == no_map(
      width_contest("32-bit little-endian at 0x000f0000", "16-bit little-endian at 0x0000")
    )
  })
}

test "--columns needs --save, and doesn't change how an undecided answer ends" with scenarios {
  with_image(commands(0)[..0x1a4], () => {
    expect run_command("find dump --columns") == refused("--columns needs --save (see --help)")

    outcome = run_command("find dump --base 0 --save map --columns")
    expect outcome.exit_code == 1 and outcome == run_command("find dump --base 0 --save map")
  })
}
