// The RAM image, and the only way to read it. Overwritten bytes are erased as the image is loaded,
// and reading one gives none, so no other module can use them as evidence.
must not panic

import ./regions { are_in_order, gaps }

pub const address_space = 1 << 32
const block_size = 512

// The upper bound is included so that a region can end where the address space does.
pub type Address = Int where 0 <= it <= address_space

// Where an image starts. The kernel's record is there, so it's aligned as a record is.
pub type Start = Address where it % 8 == 0

// The addresses from start up to end, which isn't included.
pub data Region { start: Address, end: Address } where start <= end

pub fn Region.has(self, address: Int) -> Bool { @start <= address < @end }

pub fn Region.size(self) -> Int { @end - @start }

pub Region is Shown {
  fn text(self) -> Text { "{hex(@start)}..{hex(@end)}" }
}

pub Region is FromText {
  misfit = "must be two 32-bit hex addresses in order, as in 0x20000000..0x20000400"

  fn read(text: Str) -> Region? {
    (first, rest) = text.cut_text("..")
    start = try parse_address(first)
    end = try parse_address(try rest)
    if start <= end { Region { start, end } } else { none }
  }
}

pub fn hex(number: Int) -> Text { "0x{number.hex(8)}" }

// An address is always hex, with or without its 0x.
pub fn parse_address(text: Str) -> Address? {
  Address.of(try text.lower_ascii().trim_prefix("0x").parse_digits(16))
}

pub type Ram {
  pub readonly extent: Region,
  pub readonly overwritten: List<Region>,
  surviving: List<Region>,  // the longest runs that aren't overwritten, in order
  bytes: List<u8>,
} where bytes.size == extent.end - extent.start, extent.start % 8 == 0
  claim are_surviving_runs(@surviving, @extent, @overwritten)

spec fn are_surviving_runs(runs: [Region], extent: Region, overwritten: [Region]) -> Bool {
  opaque

  are_in_order(runs)
    and (every region in overwritten { region.end <= extent.end })
    and (every run in runs {
      extent.start <= run.start < run.end <= extent.end
        and (run.end == extent.end or is_overwritten(overwritten, run.end))
        and every region in overwritten { max(region.start, run.start) >= min(region.end, run.end) }
    })
    and every address in extent.start..extent.end {
      is_overwritten(overwritten, address) or any run in runs { run.has(address) }
    }
}

pub type BadImage = past_address_space | region_outside(Region, Region)

pub BadImage is Shown {
  fn text(self) -> Text {
    match self {
      :past_address_space => "the image runs past the end of the 32-bit address space"
      :region_outside(region, extent) => "the region {region} isn't inside the image, {extent}"
    }
  }
}

pub spec fn is_overwritten(regions: [Region], address: Int) -> Bool {
  any region in regions { region.start <= address < region.end }
}

// A region outside the image is refused. It's probably a file offset or a slip, and ignoring it
// would turn the bytes that were meant into evidence.
pub fn Ram.load(base: Start, take image: List<u8>, overwritten: [Region]) -> Ram fails BadImage {
  claim terminates
  claim succeeds
    == (base + (old image).size <= address_space
      and overwritten.all(region => base <= region.start and region.end <= base + (old image).size))
  claim if succeeds {
    result.extent.start == base
      and result.bytes.size == (old image).size
      and result.overwritten == overwritten
      and result.surviving == surviving_runs(result.extent, overwritten)
  }

  claim if succeeds {
    every at, byte in result.bytes {
      byte == if is_overwritten(overwritten, base + at) { 0 } else { (old image)[at] }
    }
  }

  end = Address.of(base + image.size) else fail :past_address_space
  extent = Region { start: base, end }
  for region in overwritten {
    if region.start < base or region.end > end { fail :region_outside(region, extent) }
    image[region.start - base..region.end - base].fill(0)
  }

  surviving = surviving_runs(extent, overwritten)
  Ram { extent, overwritten: copy overwritten, surviving, bytes: image }
}

// Treats more regions as overwritten, as if they'd been named after the others.
pub fn Ram.overwrite(edit self, more: [Region]) {
  proved require every region in more {
    @extent.start <= region.start and region.end <= @extent.end
  }

  claim @is_overwriting_of(old self, more)

  for region in more {
    @bytes[region.start - @extent.start..region.end - @extent.start].fill(0)
  }

  @overwritten.extend(more)
  @surviving = surviving_runs(@extent, @overwritten)
}

pub spec fn Ram.is_overwriting_of(self, earlier: Ram, more: [Region]) -> Bool {
  @extent == earlier.extent
    and @overwritten == earlier.overwritten + more
    and @surviving == surviving_runs(@extent, @overwritten)
    and every at, byte in @bytes {
      byte == if is_overwritten(more, @extent.start + at) { 0 } else { earlier.bytes[at] }
    }
}

// Overwriting more later gives the same value as loading the image with all the regions named.
pub proof fn overwriting_is_like_naming(
  base: Start,
  image: List<u8>,
  named: [Region],
  more: [Region],
  later: Ram,
) {
  require every region in more { base <= region.start and region.end <= base + image.size }

  claim if Ram.load(base, image, named) returns earlier and later.is_overwriting_of(earlier, more) {
    later.overwritten == named + more and Ram.load(base, image, later.overwritten) == later
  }
}

fn surviving_runs(extent: Region, overwritten: [Region]) -> List<Region> {
  proved require every region in overwritten { region.end <= extent.end }
  claim are_surviving_runs(result, extent, overwritten)

  gaps(extent, overwritten.filter(region => region.start < region.end))
}

// Two images that differ only in overwritten bytes load as the same value, so nothing that's worked
// out from a Ram can depend on those bytes.
pub proof fn overwritten_bytes_are_ignored(
  base: Start,
  a: List<u8>,
  b: List<u8>,
  regions: [Region],
) {
  require a.size == b.size
  require every at in 0..a.size { a[at] == b[at] or is_overwritten(regions, base + at) }

  claim (Ram.load(base, a, regions) catch _ { none })
    == (Ram.load(base, b, regions) catch _ { none })
}

// Whether the `size` bytes at an address are all in the image, and none of them was overwritten.
pub fn Ram.survives(self, address: Int, size: Size) -> Bool {
  require size > 0
  claim result
    == (@extent.start <= address <= @extent.end - size
      and @overwritten.all(region => max(region.start, address) >= min(region.end, address + size)))

  if not (@extent.start <= address <= @extent.end - size) { return false }
  at = @surviving.partition_point(run => run.end <= address)
  @surviving.get(at) is some(run) and run.start <= address <= run.end - size
}

pub fn Ram.byte(self, address: Int) -> u8? {
  claim (result is not none) == (@extent.has(address) and not is_overwritten(@overwritten, address))
  claim if result is some(byte) { byte == @bytes[address - @extent.start] }

  if @survives(address, 1) { @bytes[address - @extent.start] } else { none }
}

// A word is lost if any of its bytes is.
pub fn Ram.word(self, address: Int) -> u32? {
  claim (result is not none)
    == (@extent.start <= address <= @extent.end - 4
      and not is_overwritten(@overwritten, address)
      and not is_overwritten(@overwritten, address + 1)
      and not is_overwritten(@overwritten, address + 2)
      and not is_overwritten(@overwritten, address + 3))
  claim if result is some(word) {
    at = address - @extent.start
    word == little_endian(@bytes[at..at + 4])
  }

  if @survives(address, 4) { @bytes.load_le32(address - @extent.start) } else { none }
}

// What's read at an address is what the dump holds there, with a word's lowest byte first.
pub proof fn reads_give_the_image(base: Start, image: List<u8>, regions: [Region], at: Size) {
  claim if Ram.load(base, image, regions) returns ram and at < image.size {
    (if ram.byte(base + at) is some(byte) { byte == image[at] })
      and (if ram.word(base + at) is some(word) { word == little_endian(image[at..at + 4]) })
  }
}

// Overwriting more can lose a byte or a word, but never changes what's read.
pub proof fn overwriting_only_hides(earlier: Ram, later: Ram, more: [Region]) {
  require later.is_overwriting_of(earlier, more)

  claim every address: Int {
    if later.byte(address) is some(byte) { earlier.byte(address) == byte }
  }

  claim every address: Int {
    if later.word(address) is some(word) { earlier.word(address) == word }
  }
}

// Whether each byte from `start` up to `end` survives and is `value`.
pub spec fn Ram.is_run(self, start: Int, end: Int, value: u8) -> Bool {
  every address in start..end { @byte(address) == value }
}

// Returns the first address, starting at `from`, whose byte is lost or isn't `value`.
pub fn Ram.end_of_run(self, from: Address, value: u8) -> Address {
  claim from <= result and @is_run(from, result, value) and @byte(result) != value

  if not @survives(from, 1) { return from }
  run = @surviving[@surviving.partition_point(each => each.end <= from)]
  rest = @bytes[from - @extent.start..run.end - @extent.start]
  from + (rest.find_where(byte => byte != value) else rest.size)
}

// Returns the address of the first surviving aligned word that passes a test, starting at `from`.
// The test is given a word's address and its value.
pub simd fn Ram.find_word(self, from: Int, is_wanted: fn(u32, u32) -> Bool) -> Int? {
  require @extent.start <= from <= @extent.end and from % 4 == 0
  claim if result is some(address) { from <= address <= @extent.end - 4 and address % 4 == 0 }
  claim @has_no_match(from, result else @extent.end, is_wanted)

  for start in from - @extent.start..@bytes.size by block_size {
    block = @bytes[start..min(start + block_size, @bytes.size)]
    first = @extent.start + start
    prove first % 4 == 0

    // Most of RAM isn't records. This loop is vectorized, and rules out most blocks.
    var hits = u32(0)
    for i in 0..block.size / 4 {
      invariant hits != 0 or @has_no_match(from, first + 4 * i, is_wanted)

      prove block.load_le32(4 * i) == @bytes.load_le32(start + 4 * i)
      prove if @is_match(first + 4 * i, is_wanted) {
        is_wanted(u32.wrap(first) +% u32.wrap(4 * i), block.load_le32(4 * i))
      }

      hits |= u32(is_wanted(u32.wrap(first) +% u32.wrap(4 * i), block.load_le32(4 * i)))
    }

    if hits == 0 { continue }
    for i in 0..block.size / 4 {
      invariant @has_no_match(from, first + 4 * i, is_wanted)

      address = first + 4 * i
      if is_wanted(u32.wrap(address), block.load_le32(4 * i)) and @survives(address, 4) {
        return address
      }
    }
  }

  none
}

// Whether there's an aligned word at an address that survives and passes a test.
pub spec fn Ram.is_match(self, address: Int, is_wanted: fn(u32, u32) -> Bool) -> Bool {
  @extent.has(address)
    and address % 4 == 0
    and @word(address) is some(word)
    and is_wanted(u32.wrap(address), word)
}

pub spec fn Ram.has_no_match(self, from: Int, to: Int, is_wanted: fn(u32, u32) -> Bool) -> Bool {
  every address in from..to { not @is_match(address, is_wanted) }
}
