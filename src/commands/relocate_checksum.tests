// Moving an image with `relocate --checksum`.
import server/scenarios { CommandResult, read_file_bytes, run_command, write_file }
import /src/main { refused, with_image }

// Runs a scene with an image, and a map of the pointers that `lines` lists.
fn with_mapped(image: [u8], layout: Str, lines: Str, scene: fn()) {
  with_image(image, () => {
    write_file(
      "map",
      "dumpbase map 1\nlayout {layout}\nsize {image.size}\n{lines.replace(",", "\n")}\n",
    )
    scene()
  })
}

// A stack pointer, six vectors, a checksum at 0x1c and two more vectors.
fn boot_rom(base: u32, checksum: u32) -> List<u8> {
  var image = List<u8>()
  image.put_le32(0x1000_2000)
  for target in [u32(0x41), 0x49, 0x4d, 0x55, 0x5d, 0x63] { image.put_le32(base + target) }
  image.put_le32(checksum)
  for target in [u32(0x69), 0x71] { image.put_le32(base + target) }
  image.grow_to(0x40, 0)
  for byte in 1..=0x3e { image.push(u8(byte)) }
  image
}

fn with_boot_rom(checksum: u32, scene: fn()) {
  vectors = "4 0x41,8 0x49,0xc 0x4d,0x10 0x55,0x14 0x5d,0x18 0x63,0x20 0x69,0x24 0x71"
  with_mapped(boot_rom(0x2020_2000, checksum), "le32", vectors, scene)
}

test "--checksum keeps a vector table's checksum right, there and back" with scenarios {
  with_boot_rom(0x2f3f_1e14, () => {
    expect run_command("relocate dump --map map --to 0x8000000 -o moved --checksum 0x1c")
      == CommandResult {
        stdout: "Moved 8 pointers from base 0x20202000 to 0x08000000.\n"
          + "Checksum at 0x00001c: was 0x2f3f1e14, now 0xbfffde14.\n",
      }

    expect read_file_bytes("moved") == boot_rom(0x0800_0000, 0xbfff_de14)

    expect run_command("relocate moved --map map --to 0x0 -o low --checksum 28") == CommandResult {
      stdout: "Moved 8 pointers from base 0x08000000 to 0x00000000.\n"
        + "Checksum at 0x00001c: was 0xbfffde14, now 0xefffde14.\n",
    }

    expect run_command("relocate low --map map --to 0x20202000 -o back --checksum 28").exit_code
      == 0
    expect read_file_bytes("back") == read_file_bytes("dump")
  })
}

test "without --checksum, the checksum stays as it was" with scenarios {
  with_boot_rom(0x2f3f_1e14, () => {
    expect run_command("relocate dump --map map --to 0x8000000 -o moved")
      == CommandResult { stdout: "Moved 8 pointers from base 0x20202000 to 0x08000000.\n" }
    expect read_file_bytes("moved") == boot_rom(0x0800_0000, 0x2f3f_1e14)
  })
}

test "a 16-bit checksum ends an image, and covers a pointer at an odd offset" with scenarios {
  image = "\u{12}I@\u{10}b@\u{15}\u{10}@b@\u{1a}T1e\u{1b}boot\0halt\0run\0tc"
  with_mapped(image, "be16", "2 0x10,5 0x15,0xa 0x1a", () => {
    expect run_command("relocate dump --map map --to 0xc0f0 -o moved --checksum 0x1e")
      == CommandResult {
        stdout: "Moved 3 pointers from base 0x4000 to 0xc0f0.\n"
          + "Checksum at 0x00001e: was 0x7463, now 0x8202.\n",
      }
  })
}

test "a 64-bit checksum wraps at 64 bits" with scenarios {
  var image = List<u8>()
  for pointer in [u64(0x1000_0030), 0x1000_0035] { image.put_le64(pointer) }
  image.extend(`Dv}AZ{~cTD~iI_nE`)
  for word in [u64(0), 0x5713_255c_3504_4503] { image.put_le64(word) }
  image.extend("boot\0halt\0ready\0")
  with_mapped(image, "le64", "0 0x30,8 0x35", () => {
    expect run_command("relocate dump --map map --to 0xffffffff80000000 -o moved --checksum 0x28")
      == CommandResult {
        stdout: "Moved 2 pointers from base 0x0000000010000000 to 0xffffffff80000000.\n"
          + "Checksum at 0x000028: was 0x5713255c35044503, now 0x5713255d55044503.\n",
      }
  })
}

test "a checksum that's before every pointer stays the same, and is still reported" with scenarios {
  var image = copy "@ABAACfGoLQT".bytes
  for word in [u32(0x0f2f_0624), 0x1000_0018, 0x1000_001d] { image.put_be32(word) }
  image.extend("boot\0halt\0")
  with_mapped(image, "be32", "0x10 0x18,0x14 0x1d", () => {
    expect run_command("relocate dump --map map --to 0x80100000 -o moved --checksum 0xc")
      == CommandResult {
        stdout: "Moved 2 pointers from base 0x10000000 to 0x80100000.\n"
          + "Checksum at 0x00000c: was 0x0f2f0624, now 0x0f2f0624.\n",
      }
  })
}

test "--checksum says why it refuses, and writes nothing" with scenarios {
  with_boot_rom(0x2f3f_1e14, () => {
    misplaced = "the checksum must be an aligned word inside the image"
    (options, message) = each(
      ("--to 0x8000000 --checksum 0x1e", misplaced),
      ("--to 0x8000000 --checksum 0x7c", misplaced),
      ("--to 0x8000000 --checksum 0xfffffffffffffffc", misplaced),
      (
        "--to 0x8000000 --checksum 0x18",
        "setting the checksum would change the pointer at 0x000018",
      ),
      (
        "--to 0xffffffff --checksum 0x1e",
        "at that base, the image would run past the last 32-bit address",
      ),
    )

    expect run_command("relocate dump --map map -o out {options}") == refused(message)
    expect read_file_bytes("out") is none
  })
}

test "a wrong checksum has to be corrected before the image is moved" with scenarios {
  with_boot_rom(0, () => {
    expect run_command("relocate dump --map map --to 0x8000000 -o out --checksum 0x1c") == refused(
      "the checksum is already wrong, so moving back wouldn't restore this image."
        + " Check its offset, or correct it first with --to the present base"
    )
    expect read_file_bytes("out") is none

    expect run_command("relocate dump --map map --to 0x20202000 -o out --checksum 0x1c")
      == CommandResult {
        stdout: "Moved 8 pointers from base 0x20202000 to 0x20202000.\n"
          + "Checksum at 0x00001c: was 0x00000000, now 0x2f3f1e14.\n",
      }

    expect read_file_bytes("out") == boot_rom(0x2020_2000, 0x2f3f_1e14)
  })
}
