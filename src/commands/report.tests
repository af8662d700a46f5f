// What `find` prints, and what it takes for evidence.
import server/scenarios { CommandResult, run_command }
import /src/main { refused, too_weak, undecided, with_image }
import /src/samples { Sample, firmware }

const found = """
  Decided: 32-bit big-endian at 0x08000000.

  rank  layout             base        score  strings  records  in tables  in lists
  1     32-bit big-endian  0x08000000  29     20       0        20         0

  Pointers under interpretation 1 (2 of 20):
  offset    value       target    support  found there
  0x000110  0x08000010  0x000010  table    string "boot failed"
  0x000114  0x0800001c  0x00001c  table    string "ready"

  """

test "find reports the interpretations and the leader's pointers" with scenarios {
  with_image(firmware().image, () => {
    expect run_command("find dump --top 1 --cite 2") == CommandResult { stdout: found }
  })
}

test "the report names lists, records and lone pointers" with scenarios {
  var sample = firmware()
  nodes = sample.add_records(each(4, 8))
  sample.link(nodes)
  sample.add_noise(200)
  sample.add_table([0x10])
  with_image(sample.image, () => {
    report = run_command("find dump --cite 99").stdout
    kind = if nodes.size == 4 { "list node" } else { "record" }
    expect report.contains("0x000174  0x08000180  0x000180  list     {kind}\n")
    expect report.ends_with("0x08000010  0x000010  lone     string \"boot failed\"\n")
  })
}

test "a table and a scattered list are cited and saved, and a lone pointer is only cited"
    with scenarios {
  var sample = Sample(:le32, 0x0800_0000)
  sample.add_table(sample.add_names(0x100))
  nodes: List<Size> = [0x200, 0x230, 0x214, 0x258]
  sample.image.grow_to(0x300, 0)
  for i, node in nodes { sample.layout.store(edit sample.image, node, u64(3 + 5 * i)) }
  sample.link(nodes)
  sample.add_pointer(0x40)
  sample.image.grow_to(0x310, 0)

  report = """
    Decided: 32-bit little-endian at 0x08000000.

    Pointers under interpretation 1 (17 of 17):
    offset    value       target    support  found there
    0x000100  0x08000010  0x000010  table    string "boot failed"
    0x000104  0x0800001c  0x00001c  table    string "ready"
    0x000108  0x08000022  0x000022  table    string "low battery"
    0x00010c  0x0800002e  0x00002e  table    string "sensor is missing"
    0x000110  0x08000040  0x000040  table    string "halt"
    0x000114  0x08000045  0x000045  table    string "door open"
    0x000118  0x0800004f  0x00004f  table    string "no card"
    0x00011c  0x08000057  0x000057  table    string "link is down"
    0x000120  0x08000064  0x000064  table    string "flash erased"
    0x000124  0x08000071  0x000071  table    string "retry later"
    0x000204  0x08000230  0x000230  list     list node
    0x000218  0x08000258  0x000258  list     list node
    0x00021c  0x08000230  0x000230  list     list node
    0x000234  0x08000214  0x000214  list     list node
    0x000238  0x08000200  0x000200  list     list node
    0x000260  0x08000214  0x000214  list     list node
    0x000300  0x08000040  0x000040  lone     string "halt"

    Saved a map of 16 pointers, and left out 1 with too little support.

    """

  with_image(sample.image, () => {
    expect run_command("find dump --top 0 --cite 20 --save map") == CommandResult { stdout: report }
  })
}

test "filler that spells the strings' addresses is no evidence, even at the right base"
    with scenarios {
  var sample = Sample(:le32, 0x0800_0000)
  for name in sample.add_names(0x100) { sample.add_table([name; 4]) }
  with_image(sample.image, () => {
    expect run_command("find dump --base 0x08000000") == undecided(too_weak)
  })
}

test "an image with no evidence is undecided" with scenarios {
  with_image(List.filled(each(0, 4096), u8(0)), () => {
    expect run_command("find dump") == undecided(too_weak)
  })
}

test "a width or a base that has no room for the image is refused" with scenarios {
  with_image(List.filled(0x1_0001, u8(0)), () => {
    expect run_command(each("find dump --width 16", "find dump --base 0xffffffffffff0000"))
      == refused("the image would run past the last address, at the width or base given")
  })
}
