// These tests run the real main on a simulated machine.
import server/scenarios {
  CommandResult, check_all_or_nothing, read_file, read_file_bytes, run_command, write_file,
}
import ./samples { Sample }

fn with_image(image: [u8], scene: fn()) {
  scenarios.run(main, autostart: false, files: [("dump", image)], scene)
}

const find_briefly = "find dump --top 0 --cite 0"
const find_and_save = find_briefly + " --save map"
const find_columns = find_and_save + " --columns"

fn save_map() { expect run_command("find dump --save map").exit_code == 0 }

// How a command ends. Those for `find` leave out its two tables, as `find_briefly` does.

fn decided(answer: Str) -> CommandResult { CommandResult { stdout: "Decided: {answer}.\n" } }

fn undecided(reason: Str) -> CommandResult {
  CommandResult { exit_code: 1, stdout: "Undecided: {reason}\n" }
}

// An undecided answer, when a map was asked for.
fn no_map(reason: Str) -> CommandResult {
  CommandResult {
    ..undecided(reason),
    stderr: "dumpbase: no map was saved, since nothing was decided\n",
  }
}

fn contest(first: Str, second: Str) -> Text { "a close contest between {first} and {second}." }

fn width_contest(first: Str, second: Str) -> Text {
  "{contest(first, second)} They differ only in width, which --width settles."
}

fn may_be_off(leader: Str) -> Text {
  "{leader} leads, but may be a few bytes off. --base confirms it."
}

const too_weak = "no interpretation has the 12 points that it takes."

fn saved_map(answer: Str, saved: Size, left_out: Size = 0) -> CommandResult {
  CommandResult {
    stdout: decided(answer).stdout
      + "\nSaved a map of {saved} pointers, and left out {left_out} with too little support.\n",
  }
}

fn saved_with_columns(
  saved: Size,
  left_out: Size,
  added: Size,
  unsaved: Size,
  answer: Str = "32-bit little-endian at 0x08000000",
) -> CommandResult {
  CommandResult {
    stdout: saved_map(answer, saved, left_out).stdout
      + "Added from columns: {added}. Addresses not in the map: {unsaved}.\n",
  }
}

fn refused(message: Str) -> CommandResult {
  CommandResult { exit_code: 2, stderr: "dumpbase: {message}\n" }
}

const messages = """
  boot failed,ready,low battery,sensor %d is missing,halt,calibrating,no card,door open,overheated,
  retrying in %d s,bad checksum,update done,idle,motor stalled,press any key,self-test passed,
  out of paper,link is down,clock not set,goodbye
  """

fn firmware() -> Sample {
  var sample = Sample(:be32, 0x0800_0000)
  starts = sample.add_texts(messages.split(',').map(message => message.trim()))
  sample.pad()
  sample.add_table(starts)
  sample
}

const found = """
  Decided: 32-bit big-endian at 0x08000000.

  rank  layout             base        score  strings  records  in tables  in lists
  1     32-bit big-endian  0x08000000  29     20       0        20         0

  Pointers under interpretation 1 (2 of 20):
  offset    value       target    support  found there
  0x000110  0x08000010  0x000010  table    string "boot failed"
  0x000114  0x0800001c  0x00001c  table    string "ready"

  """

test "find reports the interpretations and the leader's pointers" with scenarios {
  with_image(firmware().image, () => {
    expect run_command("find dump --top 1 --cite 2") == CommandResult { stdout: found }
  })
}

test "an image with no evidence is undecided" with scenarios {
  with_image(List.filled(each(0, 4096), u8(0)), () => {
    expect run_command("find dump") == undecided(too_weak)
  })
}

test "mistakes on the command line exit with 2" with scenarios {
  with_image([], () => {
    expect run_command("find nothing") == refused("\"nothing\": no such file or folder")
    expect run_command("find dump --width 24").exit_code == 2
    expect run_command("find dump --base 08000000").exit_code == 2
    expect run_command("find dump --top -1").exit_code == 2
  })
}

test "an image moves to a new base, and back" with scenarios {
  with_image(firmware().image, () => {
    expect run_command(find_and_save) == saved_map("32-bit big-endian at 0x08000000", 20)
    expect run_command("relocate dump --map map --to 0x20001000 -o moved")
      == CommandResult { stdout: "Moved 20 pointers from base 0x08000000 to 0x20001000.\n" }
    expect run_command("find moved").stdout.starts_with("Decided: 32-bit big-endian at 0x20001000.")

    expect run_command("relocate moved --map map --to 0x08000000 -o back").exit_code == 0
    expect read_file_bytes("back") == firmware().image
  })
}

test "a number that only looks like a pointer at the new base survives the way back"
    with scenarios {
  var sample = firmware()
  sample.image.truncate(0x110 + 20 * 4)
  sample.add_word(0x2000_0010)
  with_image(sample.image, () => {
    save_map()
    expect run_command("relocate dump --map map --to 0x20000000 -o moved").exit_code == 0
    expect run_command("find moved").stdout.contains("(10 of 21)")
    expect run_command("relocate moved --map map --to 0x08000000 -o back").exit_code == 0
    expect read_file_bytes("back") == sample.image
  })
}

test "a close contest saves no map" with scenarios {
  var sample = firmware()
  for at in sample.pointers.list() {
    sample.add_word(sample.layout.load(sample.image, at) + 0x1_0000)
  }

  with_image(sample.image, () => {
    expect run_command(find_and_save)
      == no_map(contest("32-bit big-endian at 0x08000000", "32-bit big-endian at 0x08010000"))
    expect read_file("map") is none
    expect run_command("find dump --save map --base 0x08010000").exit_code == 0
  })
}

test "no file is overwritten" with scenarios {
  with_image(firmware().image, () => {
    save_map()
    map = read_file("map")
    file = each("dump", "map")
    expect run_command("find dump --save {file}").exit_code == 2
    expect run_command("relocate dump --map map --to 0 -o {file}").exit_code == 2
    expect read_file_bytes("dump") == firmware().image and read_file("map") == map
  })
}

test "relocate says why it refuses, and writes nothing" with scenarios {
  with_image(firmware().image, () => {
    save_map()
    expect run_command("relocate dump --map map --to 0xffffff00 -o out")
      == refused("at that base, the image would run past the last 32-bit address")

    write_file("other", "short")
    expect run_command("relocate other --map map --to 0 -o out")
      == refused("the map is for an image of 368 bytes")
    expect run_command("relocate dump --map other --to 0 -o out")
      == refused("line 1 of the map: expected \"dumpbase map 1\"")

    var patched = firmware().image
    patched[0x117] += 1
    write_file("patched", patched)
    expect run_command("relocate patched --map map --to 0 -o out")
      == refused("the map doesn't fit this image: the word at 0x000114 misses its target")
    expect read_file_bytes("out") is none
  })
}

test "whatever fails, a relocated image is whole or isn't there" with scenarios {
  with_image(firmware().image, () => {
    save_map()
    check_all_or_nothing("relocate dump --map map --to 0 -o moved")
  })
}

test "a width or a base that has no room for the image is refused" with scenarios {
  with_image(List.filled(0x1_0001, u8(0)), () => {
    expect run_command(each("find dump --width 16", "find dump --base 0xffffffffffff0000"))
      == refused("the image would run past the last address, at the width or base given")
  })
}

test "the report names lists, records and lone pointers" with scenarios {
  var sample = firmware()
  nodes = sample.add_records(each(4, 8))
  sample.link(nodes)
  sample.add_noise(200)
  sample.add_table([0x10])
  with_image(sample.image, () => {
    report = run_command("find dump --cite 99").stdout
    kind = if nodes.size == 4 { "list node" } else { "record" }
    expect report.contains("0x000174  0x08000180  0x000180  list     {kind}\n")
    expect report.ends_with("0x08000010  0x000010  lone     string \"boot failed\"\n")
  })
}

test "the report says why it's undecided" with scenarios {
  var sample = Sample(:le64, 0x40_0000)
  strings = sample.add_strings(60)
  sample.add_table(strings[..42])
  sample.layout = :le32
  sample.add_table(strings[42..])

  var counted = Sample(:be32, 0x40_0000)
  counted.add_table(counted.add_strings(40).map(text => text - 1))
  with_image(sample.image, () => {
    expect run_command(find_briefly) == undecided(
      width_contest(
        "32-bit little-endian at 0x00400000",
        "64-bit little-endian at 0x0000000000400000",
      )
    )

    write_file("counted", counted.image)
    expect run_command("find counted --top 0 --cite 0")
      == undecided(may_be_off("32-bit big-endian at 0x003fffff"))
  })
}

test "--order rules out the other byte order" with scenarios {
  with_image(firmware().image, () => {
    expect run_command("find dump --order big").exit_code == 0
    expect run_command("find dump --order little").exit_code == 1
  })
}

test "a map of lone pointers takes --lone" with scenarios {
  var sample = Sample(:le32, 0x0800_0000)
  for target in sample.add_strings(40) {
    sample.add_pointer(target)
    sample.add_noise(100)
  }

  with_image(sample.image, () => {
    without = run_command("find dump --save map")
    expect without.exit_code == 2 and without.stderr.contains("no pointer is well supported")
    expect run_command("find dump --save map --lone").stdout.contains("Saved a map of 40 pointers")
  })
}

test "a rival that was dropped as a twin still stops a leader that explains far less"
    with scenarios {
  // Each 16-bit pointer has a small number before it, and so reads as 32 bits at one of five bases.
  // Together those explain every pointer, but the best of them has only half.
  var sample = Sample(:be16, 0x4000)
  for i, target in sample.add_strings(48) {
    sample.add_word(if i % 2 == 0 { 1 } else { u64(2 + i % 8) })
    sample.add_pointer(target)
  }

  with_image(sample.image, () => {
    expect run_command(find_briefly)
      == undecided(contest("32-bit big-endian at 0x00014000", "16-bit big-endian at 0x4000"))
    expect run_command("find dump --width 16").exit_code == 0
  })
}

const names = "boot failed,ready,low battery,sensor is missing,halt,door open,no card,link is down,"
  + "flash erased,retry later"

// Adds ten strings, and zeros up to `end`. Returns the strings' offsets.
fn Sample.add_names(edit self, end: Size = 128) -> List<Size> {
  starts = @add_texts(names.split(',').list())
  @image.grow_to(end, 0)
  starts
}

test "32-bit structures with a 1 after each name aren't decided as 64-bit" with scenarios {
  var sample = Sample(:le32, 0x0800_0000)
  for i, name in sample.add_names() {
    sample.add_pointer(name)
    for number in [1, 100 + i, 1 + 7 * i] { sample.add_word(u64(number)) }
  }

  with_image(sample.image, () => {
    wide = "64-bit little-endian at 0x0000000108000000"
    expect run_command(find_and_save)
      == no_map(width_contest(wide, "32-bit little-endian at 0x08000000"))
    expect read_file("map") is none
    expect run_command(find_briefly + " --width 64") == decided(wide)
  })
}

test "64-bit pointers that are side by side are decided" with scenarios {
  var sample = Sample(:le64, 0x0800_0000)
  sample.add_table(sample.add_names())
  with_image(sample.image, () => {
    expect run_command(find_briefly) == decided("64-bit little-endian at 0x0000000008000000")
  })
}

test "an array of small sizes at base 0 is moved only with --lone" with scenarios {
  var sample = Sample(:le32, 0)
  sizes: List<Size> = [16, 32, 64, 100]
  for i, label in ["model 7", "rev. B2", "made in 1998", "serial 4471"] {
    sample.image.grow_to(sizes[i], 0)
    sample.image.extend(label)
  }

  sample.image.grow_to(256, 0)
  sample.add_table(sample.add_names(384))
  sample.image.grow_to(512, 0)
  for size in sizes { sample.add_word(u64(size)) }

  with_image(sample.image, () => {
    answer = "32-bit little-endian at 0x00000000"
    expect run_command(find_and_save) == saved_map(answer, 10, left_out: 4)
    expect run_command(find_briefly + " --save all --lone") == saved_map(answer, 14)
  })
}

test "a table's repeated entries move with it, though they aren't cited" with scenarios {
  var sample = Sample(:le32, 0x0800_0000)
  starts = sample.add_names()
  for i in [0, 1, 2, 3, 4, 5, 5, 5, 6, 7, 8, 9] { sample.add_pointer(starts[i]) }

  with_image(sample.image, () => {
    report = """
      Decided: 32-bit little-endian at 0x08000000.

      rank  layout                base        score  strings  records  in tables  in lists
      1     32-bit little-endian  0x08000000  16     9        0        9          0

      Pointers under interpretation 1 (1 of 9):
      offset    value       target    support  found there
      0x000080  0x08000010  0x000010  table    string "boot failed"

      Saved a map of 12 pointers, and left out 0 with too little support.

      """

    expect run_command("find dump --top 1 --cite 1 --save map") == CommandResult { stdout: report }
    expect run_command("relocate dump --map map --to 0x20000000 -o moved")
      == CommandResult { stdout: "Moved 12 pointers from base 0x08000000 to 0x20000000.\n" }
  })
}

test "filler that a number parts from a table stays out of the map" with scenarios {
  var sample = Sample(:le32, 0x0800_0000)
  starts = sample.add_names()
  for start in starts { sample.add_pointer(start) }
  sample.add_word(7)
  for _ in 0..3 { sample.add_pointer(starts[5]) }

  with_image(sample.image, () => {
    expect run_command(find_and_save + each("", " --lone"))
      == saved_map("32-bit little-endian at 0x08000000", 10)
  })
}

// Adds bytes up to `end` that are neither text, zeros nor addresses, as a stand-in for code.
fn Sample.add_code(edit self, end: Size) {
  while @image.size < end { @image.push(u8(@rng.between(0x0e, 0x1f))) }
}

// Adds ten names, and then 128 bytes of code at the next multiple of 256. Returns the offsets of
// the names and of ten handlers.
fn Sample.add_program(edit self) -> (List<Size>, List<Size>) {
  code: Size = @image.size.round_up(256)
  starts = @add_names(code)
  @add_code(code + 128)
  (starts, [1, 11, 19, 37, 45, 63, 77, 83, 101, 117].map(offset => Size(code + offset)))
}

// A table of {name, handler, number}.
fn commands(base: u64) -> List<u8> {
  var sample = Sample(:le32, base)
  (starts, handlers) = sample.add_program()
  for i, name in starts {
    sample.add_pointer(name)
    sample.add_pointer(handlers[i])
    sample.add_word(u64(3 + 7 * i))
  }

  sample.image
}

test "with --columns, handlers move with their names, even to a low base and back" with scenarios {
  with_image(commands(0x0800_0000), () => {
    expect run_command(find_columns) == saved_with_columns(20, left_out: 0, added: 10, unsaved: 0)

    to = u64(each(0x2000_0000, 0))
    expect run_command("relocate dump --map map --to {to} -o moved")
      == CommandResult { stdout: "Moved 20 pointers from base 0x08000000 to 0x{to.hex(8)}.\n" }
    expect read_file_bytes("moved") == commands(to)
    expect run_command("relocate moved --map map --to 0x08000000 -o back").exit_code == 0
    expect read_file_bytes("back") == commands(0x0800_0000)
  })
}

test "a vector table is a column, and stray addresses are comments" with scenarios {
  var sample = Sample(:le32, 0x0800_0000)
  sample.image.clear()
  sample.add_word(0x2000_1000)
  for handler in [0x201, 0x20b, 0x213][..] + [0; 7] + [0x225, 0, 0, 0x22d] + [0x23f; 6] {
    if handler == 0 { sample.add_word(0) } else { sample.add_pointer(handler) }
  }

  sample.image.grow_to(0x110, 0)
  for name in sample.add_program().0 { sample.add_pointer(name) }
  for (target, end) in [(0x17d, 0x2f0), (0x122, 0x338), (0x275, 0x344)] {
    sample.add_pointer(target)
    sample.add_code(end)
  }

  with_image(sample.image, () => {
    (option, outcome, lone_line) = each(
      ("", saved_with_columns(22, left_out: 1, added: 12, unsaved: 2), "# 0x0002f0 0x000122"),
      (" --lone", saved_with_columns(23, left_out: 0, added: 12, unsaved: 1), "0x0002f0 0x000122"),
    )

    expect run_command(find_columns + option) == outcome
    ending = "0x0002a4 0x000171\n0x0002a8 0x00017d # column\n{lone_line}\n# 0x000338 0x000275\n"
    expect read_file("map") is some(map) and map.ends_with(ending)
  })
}

test "three values and filler are no column, and nor are addresses 17 words apart" with scenarios {
  var sample = Sample(:le32, 0x0800_0000)
  (starts, handlers) = sample.add_program()
  for name in starts { sample.add_pointer(name) }
  sample.add_code(0x1ec)
  for handler in handlers[..3] + [handlers[3]; 5] { sample.add_pointer(handler) }
  sample.add_code(0x250)
  for i, handler in handlers[..8] {
    sample.add_pointer(handler)
    sample.add_code(sample.image.size + if i < 4 { 64 } else { 60 })
  }

  with_image(sample.image, () => {
    expect run_command(find_columns) == saved_with_columns(14, left_out: 0, added: 4, unsaved: 12)
  })
}

test "a column is enough for a map, and its lone pointer is saved" with scenarios {
  var sample = Sample(:be32, 0x0800_0000)
  strings = sample.add_strings(27)
  code = sample.image.size
  sample.add_lone_pointers(strings[1..])
  without_column = copy sample.image
  sample.add_table([code + 11, code + 19, strings[0], code + 37])

  with_image(sample.image, () => {
    expect run_command(find_columns) == saved_with_columns(
      4,
      left_out: 26,
      added: 4,
      unsaved: 26,
      answer: "32-bit big-endian at 0x08000000",
    )

    write_file("lone", without_column)
    outcome = run_command("find lone --save none --columns")
    expect outcome.exit_code == 2 and outcome == run_command("find lone --save none")
  })
}

test "64-bit addresses form a column, just above the lowest 1 MiB" with scenarios {
  var sample = Sample(:be64, 0x10_0000)
  (starts, handlers) = sample.add_program()
  for name in starts { sample.add_pointer(name) }
  sample.add_code(0x258)
  sample.add_table(handlers[..5])

  with_image(sample.image, () => {
    answer = "64-bit big-endian at 0x0000000000100000"
    expect run_command(find_columns)
      == saved_with_columns(15, left_out: 0, added: 5, unsaved: 0, answer: answer)
  })
}

test "--columns is refused near either end of the address space" with scenarios {
  base = u64(each(0xf_0000, 0xffef_ff00))
  with_image(commands(base), () => {
    width = if base == 0xf_0000 { " --width 32" } else { "" }
    expect run_command(find_columns + width) == CommandResult {
      ..refused("no map was saved, since --columns can't tell addresses from numbers at this base"),
      stdout: decided("32-bit little-endian at 0x{base.hex(8)}").stdout,
    }

    expect read_file("map") is none
  })
}

test "32-bit structures at a low base take --width" with scenarios {
  with_image(commands(0xf_0000), () => {
    expect run_command(find_columns) == no_map(
      width_contest("32-bit little-endian at 0x000f0000", "16-bit little-endian at 0x0000")
    )
  })
}

test "--columns needs --save, and doesn't change how an undecided answer ends" with scenarios {
  with_image(commands(0)[..0x1a4], () => {
    expect run_command("find dump --columns") == refused("--columns needs --save (see --help)")

    outcome = run_command("find dump --base 0 --save map --columns")
    expect outcome.exit_code == 1 and outcome == run_command("find dump --base 0 --save map")
  })
}

test "a column at odd offsets takes --unaligned" with scenarios {
  var sample = Sample(:le32, 0x0800_0000)
  (starts, handlers) = sample.add_program()
  for name in starts { sample.add_pointer(name) }
  sample.add_code(0x201)
  sample.add_table(handlers)

  with_image(sample.image, () => {
    // Unaligned, the names' pointers read as well in the other byte order.
    (option, added) = each(("", 0), (" --unaligned --order little", 10))
    expect run_command(find_columns + option)
      == saved_with_columns(10 + added, left_out: 0, added: added, unsaved: 0)
  })
}

// Runs a scene with an image, and a map of the pointers that `lines` lists.
fn with_mapped(image: [u8], layout: Str, lines: Str, scene: fn()) {
  with_image(image, () => {
    write_file(
      "map",
      "dumpbase map 1\nlayout {layout}\nsize {image.size}\n{lines.replace(",", "\n")}\n",
    )
    scene()
  })
}

// A stack pointer, six vectors, a checksum at 0x1c and two more vectors.
fn boot_rom(base: u32, checksum: u32) -> List<u8> {
  var image = List<u8>()
  image.put_le32(0x1000_2000)
  for target in [u32(0x41), 0x49, 0x4d, 0x55, 0x5d, 0x63] { image.put_le32(base + target) }
  image.put_le32(checksum)
  for target in [u32(0x69), 0x71] { image.put_le32(base + target) }
  image.grow_to(0x40, 0)
  for byte in 1..=0x3e { image.push(u8(byte)) }
  image
}

fn with_boot_rom(checksum: u32, scene: fn()) {
  vectors = "4 0x41,8 0x49,0xc 0x4d,0x10 0x55,0x14 0x5d,0x18 0x63,0x20 0x69,0x24 0x71"
  with_mapped(boot_rom(0x2020_2000, checksum), "le32", vectors, scene)
}

test "--checksum keeps a vector table's checksum right, there and back" with scenarios {
  with_boot_rom(0x2f3f_1e14, () => {
    expect run_command("relocate dump --map map --to 0x8000000 -o moved --checksum 0x1c")
      == CommandResult {
        stdout: "Moved 8 pointers from base 0x20202000 to 0x08000000.\n"
          + "Checksum at 0x00001c: was 0x2f3f1e14, now 0xbfffde14.\n",
      }

    expect read_file_bytes("moved") == boot_rom(0x0800_0000, 0xbfff_de14)

    expect run_command("relocate moved --map map --to 0x0 -o low --checksum 28") == CommandResult {
      stdout: "Moved 8 pointers from base 0x08000000 to 0x00000000.\n"
        + "Checksum at 0x00001c: was 0xbfffde14, now 0xefffde14.\n",
    }

    expect run_command("relocate low --map map --to 0x20202000 -o back --checksum 28").exit_code
      == 0
    expect read_file_bytes("back") == read_file_bytes("dump")
  })
}

test "without --checksum, the checksum stays as it was" with scenarios {
  with_boot_rom(0x2f3f_1e14, () => {
    expect run_command("relocate dump --map map --to 0x8000000 -o moved")
      == CommandResult { stdout: "Moved 8 pointers from base 0x20202000 to 0x08000000.\n" }
    expect read_file_bytes("moved") == boot_rom(0x0800_0000, 0x2f3f_1e14)
  })
}

test "a 16-bit checksum ends an image, and covers a pointer at an odd offset" with scenarios {
  image = "\u{12}I@\u{10}b@\u{15}\u{10}@b@\u{1a}T1e\u{1b}boot\0halt\0run\0tc"
  with_mapped(image, "be16", "2 0x10,5 0x15,0xa 0x1a", () => {
    expect run_command("relocate dump --map map --to 0xc0f0 -o moved --checksum 0x1e")
      == CommandResult {
        stdout: "Moved 3 pointers from base 0x4000 to 0xc0f0.\n"
          + "Checksum at 0x00001e: was 0x7463, now 0x8202.\n",
      }
  })
}

test "a 64-bit checksum wraps at 64 bits" with scenarios {
  var image = List<u8>()
  for pointer in [u64(0x1000_0030), 0x1000_0035] { image.put_le64(pointer) }
  image.extend(`Dv}AZ{~cTD~iI_nE`)
  for word in [u64(0), 0x5713_255c_3504_4503] { image.put_le64(word) }
  image.extend("boot\0halt\0ready\0")
  with_mapped(image, "le64", "0 0x30,8 0x35", () => {
    expect run_command("relocate dump --map map --to 0xffffffff80000000 -o moved --checksum 0x28")
      == CommandResult {
        stdout: "Moved 2 pointers from base 0x0000000010000000 to 0xffffffff80000000.\n"
          + "Checksum at 0x000028: was 0x5713255c35044503, now 0x5713255d55044503.\n",
      }
  })
}

test "a checksum that's before every pointer stays the same, and is still reported" with scenarios {
  var image = copy "@ABAACfGoLQT".bytes
  for word in [u32(0x0f2f_0624), 0x1000_0018, 0x1000_001d] { image.put_be32(word) }
  image.extend("boot\0halt\0")
  with_mapped(image, "be32", "0x10 0x18,0x14 0x1d", () => {
    expect run_command("relocate dump --map map --to 0x80100000 -o moved --checksum 0xc")
      == CommandResult {
        stdout: "Moved 2 pointers from base 0x10000000 to 0x80100000.\n"
          + "Checksum at 0x00000c: was 0x0f2f0624, now 0x0f2f0624.\n",
      }
  })
}

test "--checksum says why it refuses, and writes nothing" with scenarios {
  with_boot_rom(0x2f3f_1e14, () => {
    misplaced = "the checksum must be an aligned word inside the image"
    (options, message) = each(
      ("--to 0x8000000 --checksum 0x1e", misplaced),
      ("--to 0x8000000 --checksum 0x7c", misplaced),
      ("--to 0x8000000 --checksum 0xfffffffffffffffc", misplaced),
      (
        "--to 0x8000000 --checksum 0x18",
        "setting the checksum would change the pointer at 0x000018",
      ),
      (
        "--to 0xffffffff --checksum 0x1e",
        "at that base, the image would run past the last 32-bit address",
      ),
    )

    expect run_command("relocate dump --map map -o out {options}") == refused(message)
    expect read_file_bytes("out") is none
  })
}

test "a wrong checksum has to be corrected before the image is moved" with scenarios {
  with_boot_rom(0, () => {
    expect run_command("relocate dump --map map --to 0x8000000 -o out --checksum 0x1c") == refused(
      "the checksum is already wrong, so moving back wouldn't restore this image."
        + " Check its offset, or correct it first with --to the present base"
    )
    expect read_file_bytes("out") is none

    expect run_command("relocate dump --map map --to 0x20202000 -o out --checksum 0x1c")
      == CommandResult {
        stdout: "Moved 8 pointers from base 0x20202000 to 0x20202000.\n"
          + "Checksum at 0x00001c: was 0x00000000, now 0x2f3f1e14.\n",
      }

    expect read_file_bytes("out") == boot_rom(0x2020_2000, 0x2f3f_1e14)
  })
}

const subjects = "boot sensor motor ready failed battery timeout door open valve clock link reset"
  + " help status dump erase sleep ping calibrate"

// A 16-bit ROM whose messages lie in four blocks of 256 bytes, with a table of them at `table_at`.
fn z80_rom(table_at: Size) -> List<u8> {
  var sample = Sample(:le16, 0x1000)
  sample.image.grow_to(18, 0)
  lines = subjects.words().map(subject => "{subject} is not responding")
  starts = sample.add_texts(lines.map(line => line[..]), breaks: [5, 11, 17])
  sample.image.grow_to(table_at, 0)
  for start in starts { sample.add_pointer(start) }
  sample.image.grow_to(0x398, 0)
  sample.image
}

test "a table at an odd offset is a close contest between the byte orders" with scenarios {
  with_image(z80_rom(0x361), () => {
    expect run_command(find_and_save + each("", " --width 16", " --base 0x1000", " --unaligned"))
      == no_map(contest("16-bit little-endian at 0x1000", "16-bit big-endian at 0x1000"))
    expect read_file("map") is none

    // The zero before the table and its first byte spell an address too.
    expect run_command(find_and_save + " --order little --unaligned")
      == saved_map("16-bit little-endian at 0x1000", 20, left_out: 1)
    expect run_command(find_briefly + " --order big") == decided("16-bit big-endian at 0x1000")
  })
}

test "the same table at an even offset is decided" with scenarios {
  with_image(z80_rom(0x360), () => {
    expect run_command(find_and_save) == saved_map("16-bit little-endian at 0x1000", 20)
  })
}

test "structures that hold a name don't decide on a base that's 12 bytes too low" with scenarios {
  var sample = Sample(:le32, 0x0800_0000), starts = List<Size>()
  sample.image.clear()
  for i, name in subjects.words().list() {
    sample.image.grow_to(i / 7 * 256 + i % 7 * 20, 0)
    starts.push(sample.image.size)
    for number in [i + 1, i % 4 + 1, 256 * (i % 3 + 1)] { sample.add_word(u64(number)) }
    sample.image.extend(name)
  }

  sample.image.grow_to(0x284, 0)
  for start in starts { sample.add_pointer(start) }

  with_image(sample.image, () => {
    leader = "32-bit little-endian at 0x07fffff4"
    expect run_command(find_and_save) == no_map(may_be_off(leader))
    expect read_file("map") is none
    expect run_command(find_and_save + " --base 0x07fffff4") == saved_map(leader, 20)
  })
}

// Thirty short words and a table of them, at a base where two letters can spell an address.
fn word_list(base: u64) -> List<u8> {
  words = "door radar wave late ready mask case help java fault rate link panel cable data save"
    + " valve base lamp alarm table label path papa name motor boot open halt page"
  var sample = Sample(:le16, base)
  starts = sample.add_texts(words.words().list(), breaks: [21])
  sample.image.grow_to(0x140, 0)
  for start in starts { sample.add_pointer(start) }
  sample.image.grow_by(16, 0)
  sample.image
}

test "letters in a table's strings are left out, though they're cited" with scenarios {
  with_image(word_list(0x6100), () => {
    report = run_command("find dump --cite 99").stdout
    expect report.contains("0x00012a  0x6170  0x000070  table    string \"lamp\"\n")

    expect run_command(find_and_save + each("", " --lone"))
      == saved_map("16-bit little-endian at 0x6100", 30, left_out: 5)
    expect run_command("relocate dump --map map --to 0x8000 -o moved").exit_code == 0
    expect read_file_bytes("moved") == word_list(0x8000)
  })
}

test "16-bit structures with a 1 after each name aren't decided as 32-bit" with scenarios {
  var sample = Sample(:le16, 0x1000)
  starts = sample.add_texts(subjects.words().list(), breaks: [19])
  sample.image.grow_to(0x120, 0)
  for i, start in starts {
    sample.add_pointer(start)
    for number in [1, 0x1100 + 7 * i * i % 128, i] { sample.add_word(u64(number)) }
  }

  with_image(sample.image, () => {
    wide = "32-bit little-endian at 0x00011000"
    narrow = "16-bit little-endian at 0x1000"
    expect run_command(find_and_save) == no_map(width_contest(wide, narrow))
    expect read_file("map") is none

    // Five of the handlers pass for lone 16-bit pointers.
    expect run_command(find_and_save + " --width 16") == saved_map(narrow, 20, left_out: 5)
    expect run_command(find_briefly + each(" --width 32", " --base 0x11000")) == decided(wide)
  })
}

test "--columns doesn't take the ends of messages for a column" with scenarios {
  var sample = Sample(:le32, 0x006c_6900)
  for name in sample.add_names(0x90) { sample.add_pointer(name) }
  sample.add_word(5)
  for target in [0x41, 0x4b, 0x59, 0x67] { sample.add_pointer(target) }
  sample.add_word(6)
  sample.image.grow_to(0x120, 0)
  sample.image.extend("sensor fail\0burned coil\0bad stencil\0check anvil\0\u{1}\u{2}\u{3}\u{4}")

  with_image(sample.image, () => {
    answer = "32-bit little-endian at 0x006c6900"
    expect run_command(find_columns)
      == saved_with_columns(14, left_out: 0, added: 4, unsaved: 0, answer: answer)
    ending = "0x0000bc 0x000041 # column\n0x0000c0 0x00004b # column\n"
      + "0x0000c4 0x000059 # column\n0x0000c8 0x000067 # column\n"
    expect read_file("map") is some(map) and map.ends_with(ending)
  })
}
