// The command line. This is the only module that reads or writes files.
import cli
import io
import system
import ./address { Address }
import ./layout { Bits, Order }
import ./ranking { Search }
import ./report
import ./survey { Survey }

const undecided_code: u8 = 1
const error_code: u8 = 2

// Infers a memory image's pointer width, byte order and base address.
type Command =
  | find(image: cli.File, Find)  // rank the interpretations of an image

data Find {
  width: Bits?,     // try only this pointer width: 16, 32 or 64
  order: Order?,    // try only this byte order
  base: Address?,   // try only this base address
  unaligned: Bool,  // look for pointers at every offset, not just at multiples of their width
  top: Size = 5,    // how many interpretations to list
  cite: Size = 10,  // how many of the leader's pointers to list
}

Command is cli.Cli

Find is cli.Cli {
  width as "--width BITS",
  order as "--order",
  base as "--base ADDRESS",
  top as "--top N",
  cite as "--cite N"
}

fn find(image_file: Path, options: Find) -> u8 {
  survey = Survey(io.read(image_file))
  search = Search {
    bits: options.width,
    order: options.order,
    base: options.base?.value,
    is_unaligned: options.unaligned,
  }

  ranked = ranking.rank(survey, search)
  io.with_stdout(add => add(report.write(survey, ranked, options.top, options.cite)))
  if ranked.verdict() is :decided { 0 } else { undecided_code }
}

fn main() -> u8 {
  command = cli.read<Command>("dumpbase") catch e { return cli.report(e) }
  match command {
    :find(image, options) => find(image.path(), options)
  } catch e {
    io.report(error_code, "dumpbase: {system.unquoted_line("{e}")}")
  }
}
