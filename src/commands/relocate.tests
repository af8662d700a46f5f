// Moving an image with `relocate`.
import server/scenarios {
  CommandResult, check_all_or_nothing, read_file_bytes, run_command, write_file,
}
import /src/main { find_and_save, refused, save_map, saved_map, with_image }
import /src/samples { firmware }

test "an image moves to a new base, and back" with scenarios {
  with_image(firmware().image, () => {
    expect run_command(find_and_save) == saved_map("32-bit big-endian at 0x08000000", 20)
    expect run_command("relocate dump --map map --to 0x20001000 -o moved")
      == CommandResult { stdout: "Moved 20 pointers from base 0x08000000 to 0x20001000.\n" }
    expect run_command("find moved").stdout.starts_with("Decided: 32-bit big-endian at 0x20001000.")

    expect run_command("relocate moved --map map --to 0x08000000 -o back").exit_code == 0
    expect read_file_bytes("back") == firmware().image
  })
}

test "a number that only looks like a pointer at the new base survives the way back"
    with scenarios {
  var sample = firmware()
  sample.image.truncate(0x110 + 20 * 4)
  sample.add_word(0x2000_0010)
  with_image(sample.image, () => {
    save_map()
    expect run_command("relocate dump --map map --to 0x20000000 -o moved").exit_code == 0
    expect run_command("find moved").stdout.contains("(10 of 21)")
    expect run_command("relocate moved --map map --to 0x08000000 -o back").exit_code == 0
    expect read_file_bytes("back") == sample.image
  })
}

test "relocate says why it refuses, and writes nothing" with scenarios {
  with_image(firmware().image, () => {
    save_map()
    expect run_command("relocate dump --map map --to 0xffffff00 -o out")
      == refused("at that base, the image would run past the last 32-bit address")

    write_file("other", "short")
    expect run_command("relocate other --map map --to 0 -o out")
      == refused("the map is for an image of 368 bytes")
    expect run_command("relocate dump --map other --to 0 -o out")
      == refused("line 1 of the map: expected \"dumpbase map 1\"")

    var patched = firmware().image
    patched[0x117] += 1
    write_file("patched", patched)
    expect run_command("relocate patched --map map --to 0 -o out")
      == refused("the map doesn't fit this image: the word at 0x000114 misses its target")
    expect read_file_bytes("out") is none
  })
}

test "whatever fails, a relocated image is whole or isn't there" with scenarios {
  with_image(firmware().image, () => {
    save_map()
    check_all_or_nothing("relocate dump --map map --to 0 -o moved")
  })
}
