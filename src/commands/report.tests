// What `find` prints, and what it takes for evidence.
import server/scenarios { CommandResult, run_command }
import /src/main { refused, too_weak, undecided, with_image }
import /src/samples { firmware }

const found = """
  Decided: 32-bit big-endian at 0x08000000.

  rank  layout             base        score  strings  records  in tables  in lists
  1     32-bit big-endian  0x08000000  29     20       0        20         0

  Pointers under interpretation 1 (2 of 20):
  offset    value       target    support  found there
  0x000110  0x08000010  0x000010  table    string "boot failed"
  0x000114  0x0800001c  0x00001c  table    string "ready"

  """

test "find reports the interpretations and the leader's pointers" with scenarios {
  with_image(firmware().image, () => {
    expect run_command("find dump --top 1 --cite 2") == CommandResult { stdout: found }
  })
}

test "the report names lists, records and lone pointers" with scenarios {
  var sample = firmware()
  nodes = sample.add_records(each(4, 8))
  sample.link(nodes)
  sample.add_noise(200)
  sample.add_table([0x10])
  with_image(sample.image, () => {
    report = run_command("find dump --cite 99").stdout
    kind = if nodes.size == 4 { "list node" } else { "record" }
    expect report.contains("0x000174  0x08000180  0x000180  list     {kind}\n")
    expect report.ends_with("0x08000010  0x000010  lone     string \"boot failed\"\n")
  })
}

test "an image with no evidence is undecided" with scenarios {
  with_image(List.filled(each(0, 4096), u8(0)), () => {
    expect run_command("find dump") == undecided(too_weak)
  })
}

test "a width or a base that has no room for the image is refused" with scenarios {
  with_image(List.filled(0x1_0001, u8(0)), () => {
    expect run_command(each("find dump --width 16", "find dump --base 0xffffffffffff0000"))
      == refused("the image would run past the last address, at the width or base given")
  })
}
