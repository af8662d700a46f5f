// These tests run the real main on a simulated machine.
import server/scenarios { CommandResult, run_command }
import ./samples { Sample }

fn with_image(image: [u8], scene: fn()) {
  scenarios.run(main, autostart: false, files: [("dump", image)], scene)
}

const messages = """
  boot failed,ready,low battery,sensor %d is missing,halt,calibrating,no card,door open,overheated,
  retrying in %d s,bad checksum,update done,idle,motor stalled,press any key,self-test passed,
  out of paper,link is down,clock not set,goodbye
  """

fn firmware() -> Sample {
  var sample = Sample(:be32, 0x0800_0000)
  var starts = List<Size>()
  for message in messages.split(',') {
    starts.push(sample.image.size)
    sample.image.extend("{message.trim()}\0")
  }

  sample.pad()
  sample.add_table(starts)
  sample
}

const found = """
  Decided: 32-bit big-endian at 0x08000000.

  rank  layout             base        score  strings  records  in tables  in lists
  1     32-bit big-endian  0x08000000  29     20       0        20         0

  Pointers under interpretation 1 (2 of 20):
  offset    value       target    support  found there
  0x000110  0x08000010  0x000010  table    string "boot failed"
  0x000114  0x0800001c  0x00001c  table    string "ready"

  """

test "find reports the interpretations and the leader's pointers" with scenarios {
  with_image(firmware().image, () => {
    expect run_command("find dump --top 1 --cite 2") == CommandResult { stdout: found }
  })
}

test "an image with no evidence is undecided" with scenarios {
  with_image(List.filled(each(0, 4096), u8(0)), () => {
    expect run_command("find dump") == CommandResult {
      exit_code: 1,
      stdout: "Undecided: no interpretation has the 12 points that it takes.\n",
    }
  })
}

test "mistakes on the command line exit with 2" with scenarios {
  with_image([], () => {
    expect run_command("find nothing")
      == CommandResult { exit_code: 2, stderr: "dumpbase: \"nothing\": no such file or folder\n" }
    expect run_command("find dump --width 24").exit_code == 2
    expect run_command("find dump --base 08000000").exit_code == 2
    expect run_command("find dump --top -1").exit_code == 2
  })
}
