// Builds images for the tests, and remembers where it put their pointers.
import random
import ./layout { Layout }

pub data Sample {
  layout: Layout,
  base: u64,
  rng: random.Rng,
  image: List<u8> = [],
  pointers: List<Size> = [],
}

pub fn Sample.new(layout: Layout, base: u64, seed: Int = 1) -> Sample {
  var sample = Sample { layout, base, rng: random.new(seed) }
  sample.pad()
  sample
}

// A base that suits the layout, and isn't a round number.
pub fn odd_base(layout: Layout) -> u64 {
  match layout.bytes {
    2 => 0x9128
    4 => 0x8a12_3458
    else => 0xffff_9abc_8a12_3458
  }
}

pub fn Sample.pad(edit self) { @image.grow_to((@image.size + 16).round_up(8), 0) }

pub fn Sample.add_noise(edit self, size: Size) {
  @image.append(@rng.bytes(size))
  @pad()
}

pub fn Sample.add_word(edit self, value: u64) {
  at = @image.size
  @image.grow_by(@layout.bytes, 0)
  @layout.store(edit @image, at, value)
}

pub fn Sample.add_pointer(edit self, target: Size) {
  @pointers.push(@image.size)
  @add_word(@base + u64(target))
}

// Adds strings of random letters, and returns their offsets.
pub fn Sample.add_strings(
  edit self,
  count: Size,
  shortest: Size = 8,
  longest: Size = 30,
) -> List<Size> {
  var starts = List<Size>()
  for _ in 0..count {
    starts.push(@image.size)
    for _ in 0..@rng.between(shortest, longest) { @image.push(u8(@rng.between('a', 'z'))) }
    @image.push(0)
  }

  @pad()
  starts
}

// Adds these strings, each with a NUL, and returns their offsets. One whose index is in `breaks`
// starts at the next multiple of 256.
pub fn Sample.add_texts(edit self, texts: [Str], breaks: [Size] = []) -> List<Size> {
  var starts = List<Size>()
  for i, text in texts {
    if breaks.has(i) { @image.grow_to(@image.size.round_up(256), 0) }
    starts.push(@image.size)
    @image.extend("{text}\0")
  }

  starts
}

pub fn Sample.add_table(edit self, targets: [Size]) {
  for target in targets { @add_pointer(target) }
  @pad()
}

// Adds pointers that are too far apart to be a table.
pub fn Sample.add_lone_pointers(edit self, targets: [Size]) {
  for target in targets {
    @add_pointer(target)
    @add_noise(@rng.between(130, 200))
  }
}

// Adds records of four words: a tag, two fields for `link` and a random one. Returns their offsets.
pub fn Sample.add_records(edit self, count: Size) -> List<Size> {
  var starts = List<Size>()
  for _ in 0..count {
    starts.push(@image.size)
    for value in [u64(0xc0de), 0, 0, @rng.next() & @layout.max_address] { @add_word(value) }
  }

  @pad()
  starts
}

// Links records to each other both ways, in the order given.
pub fn Sample.link(edit self, nodes: [Size], is_ring: Bool = false) {
  for i in 0..if is_ring { nodes.size } else { nodes.size - 1 } {
    next = nodes[(i + 1) % nodes.size]
    for (at, target) in [(nodes[i] + @layout.bytes, next), (next + 2 * @layout.bytes, nodes[i])] {
      @pointers.push(at)
      @layout.store(edit @image, at, @base + u64(target))
    }
  }
}

pub type Background = zeros | filler | noise | small_numbers

// Less than the widest word.
pub type Cut = Size where it < 8

// Ends the image with 200 words of background, and drops its first `cut` bytes.
pub fn Sample.finish(edit self, background: Background, cut: Cut) {
  pattern = @layout.load(@image, @pointers[0])
  for _ in 0..200 {
    @add_word(match background {
      :zeros => 0
      :filler => pattern
      :noise => @rng.next() & @layout.max_address
      :small_numbers => u64(@rng.below(2000))
    })
  }

  @image.remove_range(0, cut)
  @base += u64(cut)
}

// Adds a mix of addresses, repeated ones, zeros and numbers, and now and then cuts a word short.
pub fn Sample.add_jumble(edit self, pieces: Size) {
  for _ in 0..pieces {
    target = Size(@rng.below(7))
    match @rng.below(20) {
      0..=6 => @add_pointer(target)
      7 => for _ in 0..3 { @add_pointer(target) }
      8..=11 => @add_word(0)
      12 => @image.truncate(@image.size - 1)
      else => @add_word(u64(@rng.between(1, 999)))
    }
  }
}

const messages = """
  boot failed,ready,low battery,sensor %d is missing,halt,calibrating,no card,door open,overheated,
  retrying in %d s,bad checksum,update done,idle,motor stalled,press any key,self-test passed,
  out of paper,link is down,clock not set,goodbye
  """

pub fn firmware() -> Sample {
  var sample = Sample(:be32, 0x0800_0000)
  starts = sample.add_texts(messages.split(',').map(message => message.trim()))
  sample.pad()
  sample.add_table(starts)
  sample
}

const names = "boot failed,ready,low battery,sensor is missing,halt,door open,no card,link is down,"
  + "flash erased,retry later"

// Adds ten strings, and zeros up to `end`. Returns the strings' offsets.
pub fn Sample.add_names(edit self, end: Size = 128) -> List<Size> {
  starts = @add_texts(names.split(',').list())
  @image.grow_to(end, 0)
  starts
}

pub const subjects =
  "boot sensor motor ready failed battery timeout door open valve clock link reset"
    + " help status dump erase sleep ping calibrate"
