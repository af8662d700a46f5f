// The command line. This is the only module that reads or writes files.
import cli
import io
import system
import ./address { Address }
import ./layout { Bits, Order }
import ./map_file
import ./ranking
import ./relocation { PointerMap, Refusal }
import ./report
import ./search { Search }
import ./selection
import ./survey { Survey }

// No file is ever overwritten, since a dump may be the only copy there is.
claim never uses files except [io.read, io.read_text, io.save_new]

const undecided_code: u8 = 1
const error_code: u8 = 2

// Infers a memory image's pointer width, byte order and base address, and relocates it.
type Command =
  | find(image: cli.File, Find)          // rank the interpretations of an image
  | relocate(image: cli.File, Relocate)  // copy an image, with its pointers moved to a new base

data Find {
  width: Bits?,     // try only this pointer width: 16, 32 or 64
  order: Order?,    // try only this byte order
  base: Address?,   // try only this base address
  unaligned: Bool,  // look for pointers at every offset, not just at multiples of their width
  top: Size = 5,    // how many interpretations to list
  cite: Size = 10,  // how many of the leader's pointers to list
  save: cli.File?,  // if it's decided, write a map of the well-supported pointers to this new file
  lone: Bool,       // put pointers in the map even if they're in no table or list
  columns: Bool,    // add evenly spaced addresses to the map, whatever they point at
}
  where save is not none or not lone, "--lone needs --save",
    save is not none or not columns, "--columns needs --save"

data Relocate {
  map: cli.File,       // a map from find --save, which serves at any base
  to: Address,         // the new base address
  out: cli.File,       // the new file to write
  checksum: Address?,  // set the word at this offset so that the words through it add up to zero
}

Command is cli.Cli

Find is cli.Cli {
  width as "--width BITS",
  order as "--order",
  base as "--base ADDRESS",
  top as "--top N",
  cite as "--cite N",
  save as "--save MAP"
}

Relocate is cli.Cli {
  map as "--map MAP", to as "--to ADDRESS", out as "-o --out FILE", checksum as "--checksum OFFSET"
}

// Why a command stopped, in words for the user.
type Stopped { message: Text }

fn find(image_file: Path, map_path: Path?, options: Find) -> u8 {
  // What's saved is the map that was selected for the image in the file.
  claim before io.save_new(_, saved) {
    any selection.select(surveyed, _, with_lone, with_columns) returned selected {
      with_lone == options.lone
        and with_columns == options.columns
        and map_file.spells(saved, selected.map)
        and any io.read(file, _) returned contents {
          file == image_file and contents == surveyed.image
        }
    }
  }

  claim if succeeds and result == 0 {
    any ranking.rank(_, _) returned outcome { outcome.verdict is :decided(..) }
  }

  survey = Survey(io.read(image_file))
  search = Search {
    bits: options.width,
    order: options.order,
    base: options.base?.value,
    is_unaligned: options.unaligned,
  }

  if search.layouts(survey.image.size).is_empty() {
    fail Stopped {
      message: "the image would run past the last address, at the width or base given",
    }
  }

  ranked = ranking.rank(survey, search)
  print(report.write(survey, ranked, options.top, options.cite))
  path = map_path else return if ranked.verdict is :decided(..) { 0 } else { undecided_code }

  chosen = selection.select(survey, ranked, options.lone, options.columns) catch reason {
    match reason {
      :undecided => return complain(undecided_code, "no map was saved, since nothing was decided")
      :among_numbers => fail Stopped {
        message: "no map was saved, since --columns can't tell addresses from numbers at this base",
      }
      :none_supported => fail Stopped {
        message: "no map was saved, since no pointer is well supported (see --lone)",
      }
    }
  }

  io.save_new(path, map_file.write(chosen.map, chosen.base, chosen.remarks))
  print("\nSaved a map of {pointer_count(chosen.map)}, ")
  print("and left out {chosen.left_out} with too little support.\n")
  if options.columns {
    print("Added from columns: {chosen.remarks.from_columns.count()}. ")
    print("Addresses not in the map: {chosen.remarks.unsaved.size}.\n")
  }

  0
}

fn relocate(image_file: Path, map_path: Path, out: Path, to: u64, checksum: u64?) -> u8 {
  // What's saved is the image in the file, moved to `to` by the map that the other file lists, and
  // with the checksum set if one was asked for.
  claim before io.save_new(_, saved) {
    any io.read(file, _) returned original {
      file == image_file and any map_file.parse(text) returned by_map {
        map_file.spells(text, by_map)
          and (any io.read_text(source, _) returned contents {
            source == map_path and contents == text
          })
          and match checksum {
            none => relocation.relocate(original, by_map, to) returned saved
            some(offset) =>
              relocation.relocate_with_checksum(original, by_map, to, offset) returned saved
          }
      }
    }
  }

  image = io.read(image_file)
  map = map_file.parse(io.read_text(map_path)) catch map_file.BadLine(bad) {
    fail Stopped { message: "line {bad.number} of the map: {bad.problem.message}" }
  }

  (from, moved) = (
    relocation.current_base(image, map),
    match checksum {
      none => relocation.relocate(image, map, to)
      some(offset) => relocation.relocate_with_checksum(image, map, to, offset)
    },
  ) catch refusal {
    fail Stopped { message: explain(refusal, map) }
  }

  io.save_new(out, moved)
  (from_text, to_text) = (map.layout.address_text(from), map.layout.address_text(to))
  print("Moved {pointer_count(map)} from base {from_text} to {to_text}.\n")
  if checksum is some(offset) {
    was = map.layout.address_text(map.layout.load(image, Size(offset)))
    now = map.layout.address_text(map.layout.load(moved, Size(offset)))
    print("Checksum at 0x{offset.hex(6)}: was {was}, now {now}.\n")
  }

  0
}

fn pointer_count(map: PointerMap) -> Text { map.words.size.with_noun("pointer", "pointers") }

fn explain(refusal: Refusal, map: PointerMap) -> Text {
  match refusal {
    :wrong_size => "the map is for an image of {map.image_size} bytes"
    :wrong_pointer(at) =>
      "the map doesn't fit this image: the word at 0x{at.hex(6)} misses its target"
    :no_room => "at that base, the image would run past the last {map.layout.bits()}-bit address"
    :misplaced_checksum => "the checksum must be an aligned word inside the image"
    :overwrites(at) => "setting the checksum would change the pointer at 0x{at.hex(6)}"
    :wrong_checksum => "the checksum is already wrong, so moving back wouldn't restore this image."
      + " Check its offset, or correct it first with --to the present base"
  }
}

fn print(text: Str) { io.with_stdout(add => add(text)) }

fn complain(code: u8, message: Str) -> u8 {
  io.report(code, "dumpbase: {system.unquoted_line(message)}")
}

fn main() -> u8 {
  command = cli.read<Command>("dumpbase") catch e { return cli.report(e) }
  match command {
    :find(image, options) => find(image.path(), options.save?.path(), options)
    :relocate(image, options) => relocate(
      image.path(),
      options.map.path(),
      options.out.path(),
      options.to.value,
      options.checksum?.value,
    )
  } catch e {
    match e {
      Stopped(stopped) => complain(error_code, stopped.message)
      io.Error(error) => complain(error_code, "{error}")
    }
  }
}
