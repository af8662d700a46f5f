// Which pointers `find --save` puts in a map.
import server/scenarios { CommandResult, read_file_bytes, run_command }
import /src/main { find_and_save, find_briefly, saved_map, with_image }
import /src/samples { Sample }

test "a map of lone pointers takes --lone" with scenarios {
  var sample = Sample(:le32, 0x0800_0000)
  for target in sample.add_strings(40) {
    sample.add_pointer(target)
    sample.add_noise(100)
  }

  with_image(sample.image, () => {
    without = run_command("find dump --save map")
    expect without.exit_code == 2 and without.stderr.contains("no pointer is well supported")
    expect run_command("find dump --save map --lone").stdout.contains("Saved a map of 40 pointers")
  })
}

test "an array of small sizes at base 0 is moved only with --lone" with scenarios {
  var sample = Sample(:le32, 0)
  sizes: List<Size> = [16, 32, 64, 100]
  for i, label in ["model 7", "rev. B2", "made in 1998", "serial 4471"] {
    sample.image.grow_to(sizes[i], 0)
    sample.image.extend(label)
  }

  sample.image.grow_to(256, 0)
  sample.add_table(sample.add_names(384))
  sample.image.grow_to(512, 0)
  for size in sizes { sample.add_word(u64(size)) }

  with_image(sample.image, () => {
    answer = "32-bit little-endian at 0x00000000"
    expect run_command(find_and_save) == saved_map(answer, 10, left_out: 4)
    expect run_command(find_briefly + " --save all --lone") == saved_map(answer, 14)
  })
}

test "a table's repeated entries move with it, though they aren't cited" with scenarios {
  var sample = Sample(:le32, 0x0800_0000)
  starts = sample.add_names()
  for i in [0, 1, 2, 3, 4, 5, 5, 5, 6, 7, 8, 9] { sample.add_pointer(starts[i]) }

  with_image(sample.image, () => {
    report = """
      Decided: 32-bit little-endian at 0x08000000.

      rank  layout                base        score  strings  records  in tables  in lists
      1     32-bit little-endian  0x08000000  16     9        0        9          0

      Pointers under interpretation 1 (1 of 9):
      offset    value       target    support  found there
      0x000080  0x08000010  0x000010  table    string "boot failed"

      Saved a map of 12 pointers, and left out 0 with too little support.

      """

    expect run_command("find dump --top 1 --cite 1 --save map") == CommandResult { stdout: report }
    expect run_command("relocate dump --map map --to 0x20000000 -o moved")
      == CommandResult { stdout: "Moved 12 pointers from base 0x08000000 to 0x20000000.\n" }
  })
}

test "filler that a number parts from a table stays out of the map" with scenarios {
  var sample = Sample(:le32, 0x0800_0000)
  starts = sample.add_names()
  for start in starts { sample.add_pointer(start) }
  sample.add_word(7)
  for _ in 0..3 { sample.add_pointer(starts[5]) }

  with_image(sample.image, () => {
    expect run_command(find_and_save + each("", " --lone"))
      == saved_map("32-bit little-endian at 0x08000000", 10)
  })
}

// Thirty short words and a table of them, at a base where two letters can spell an address.
fn word_list(base: u64) -> List<u8> {
  words = "door radar wave late ready mask case help java fault rate link panel cable data save"
    + " valve base lamp alarm table label path papa name motor boot open halt page"
  var sample = Sample(:le16, base)
  starts = sample.add_texts(words.words().list(), breaks: [21])
  sample.image.grow_to(0x140, 0)
  for start in starts { sample.add_pointer(start) }
  sample.image.grow_by(16, 0)
  sample.image
}

test "letters in a table's strings are left out, though they're cited" with scenarios {
  with_image(word_list(0x6100), () => {
    report = run_command("find dump --cite 99").stdout
    expect report.contains("0x00012a  0x6170  0x000070  table    string \"lamp\"\n")

    expect run_command(find_and_save + each("", " --lone"))
      == saved_map("16-bit little-endian at 0x6100", 30, left_out: 5)
    expect run_command("relocate dump --map map --to 0x8000 -o moved").exit_code == 0
    expect read_file_bytes("moved") == word_list(0x8000)
  })
}
