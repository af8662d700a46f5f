// Runs the real main on a simulated machine. The tests here are about both commands, and commands/
// has a file for each other subject.
import server/scenarios { CommandResult, read_file, read_file_bytes, run_command }
import ./samples { firmware }

pub fn with_image(image: [u8], scene: fn()) {
  scenarios.run(main, autostart: false, files: [("dump", image)], scene)
}

pub const find_briefly = "find dump --top 0 --cite 0"
pub const find_and_save = find_briefly + " --save map"

pub fn save_map() { expect run_command("find dump --save map").exit_code == 0 }

// The results below leave out the report's two tables, as `find_briefly` does.
pub fn decided(answer: Str) -> CommandResult { CommandResult { stdout: "Decided: {answer}.\n" } }

pub fn undecided(reason: Str) -> CommandResult {
  CommandResult { exit_code: 1, stdout: "Undecided: {reason}\n" }
}

// An undecided answer, when a map was asked for.
pub fn no_map(reason: Str) -> CommandResult {
  CommandResult {
    ..undecided(reason),
    stderr: "dumpbase: no map was saved, since nothing was decided\n",
  }
}

pub fn contest(first: Str, second: Str) -> Text { "a close contest between {first} and {second}." }

pub fn width_contest(first: Str, second: Str) -> Text {
  "{contest(first, second)} They differ only in width, which --width settles."
}

pub fn may_be_off(leader: Str) -> Text {
  "{leader} leads, but may be a few bytes off. --base confirms it."
}

pub const too_weak = "no interpretation has the 12 points that it takes."

pub fn saved_map(answer: Str, saved: Size, left_out: Size = 0) -> CommandResult {
  CommandResult {
    stdout: decided(answer).stdout
      + "\nSaved a map of {saved} pointers, and left out {left_out} with too little support.\n",
  }
}

pub fn refused(message: Str) -> CommandResult {
  CommandResult { exit_code: 2, stderr: "dumpbase: {message}\n" }
}

test "mistakes on the command line exit with 2" with scenarios {
  with_image([], () => {
    expect run_command("find nothing") == refused("\"nothing\": no such file or folder")
    expect run_command("find dump --width 24").exit_code == 2
    expect run_command("find dump --base 08000000").exit_code == 2
    expect run_command("find dump --top -1").exit_code == 2
  })
}

test "no file is overwritten" with scenarios {
  with_image(firmware().image, () => {
    save_map()
    map = read_file("map")
    file = each("dump", "map")
    expect run_command("find dump --save {file}").exit_code == 2
    moved = run_command("relocate dump --map map --to {each("0", "0x20000000")} -o {file}")
    expect moved.exit_code == 2 and moved.stdout == "" and moved.stderr.contains("\"{file}\"")
    expect read_file_bytes("dump") == firmware().image and read_file("map") == map
  })
}
