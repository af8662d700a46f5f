// What the user already knows about an image, and so which interpretations are worth trying.
import ./clues { Grid }
import ./finding { Interpretation }
import ./layout { Bits, Layout, Order }

pub data Search {
  bits: Bits? = none,
  order: Order? = none,
  base: u64? = none,
  is_unaligned: Bool = false,
}

// The layouts that the user allows, and that have room for the image.
pub fn Search.layouts(self, image_size: Size) -> List<Layout> {
  Layout.all.filter(layout => {
    (@bits is none or @bits == layout.bits())
      and (@order is none or @order == layout.order)
      and layout.fits(@base else 0, image_size)
  })
}

// A twin, unless the user has named another base.
pub fn Search.if_allowed(self, twin: Interpretation?) -> Interpretation? {
  if @base is none or @base == twin?.base { twin } else { none }
}

pub fn Search.grid(self, skew: Size) -> Grid {
  if @is_unaligned { :every_byte } else { :aligned(skew) }
}
