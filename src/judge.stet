// Counts the pixels that missed their target.
import masks
import ./bands
import ./picture { Picture }
import ./pixel { Pixel, lanes, late }
import ./screen { Screen }
import ./window { Window }

pub data Miss { position: Size, drawn: Pixel, wanted: Pixel }

// How many pixels missed in one way, and where the beam first saw that.
pub data Misses { count: Int = 0, first: Miss? = none }
pub data Score { late: Misses = Misses {}, wrong: Misses = Misses {} }

pub fn Score.is_match(self) -> Bool { @late.count == 0 and @wrong.count == 0 }

pub type Fault = late | wrong

// A late pixel isn't also counted as wrong.
pub spec fn has_fault(fault: Fault, drawn: [Pixel], wanted: [Pixel], at: Int) -> Bool {
  0 <= at < min(drawn.size, wanted.size) and match fault {
    :late => drawn[at] == 16
    :wrong => drawn[at] < 16 and drawn[at] != wanted[at]
  }
}

// How many of the first pixels have this fault.
pub spec fn faults(fault: Fault, drawn: [Pixel], wanted: [Pixel], size: Int) -> Int {
  opaque

  claim result >= 0
  claim (result == 0) == every at in 0..size { not has_fault(fault, drawn, wanted, at) }

  if size <= 0 { return 0 }
  faults(fault, drawn, wanted, size - 1) + Int(has_fault(fault, drawn, wanted, size - 1))
}

// It counts the first `size` pixels' faults, and names the earliest.
pub spec fn Misses.are_all(self, fault: Fault, drawn: [Pixel], wanted: [Pixel], size: Int) -> Bool {
  @count == faults(fault, drawn, wanted, size) and match @first {
    none => @count == 0
    some(miss) => has_fault(fault, drawn, wanted, miss.position)
      and faults(fault, drawn, wanted, miss.position) == 0
      and miss.drawn == drawn[miss.position]
      and miss.wanted == wanted[miss.position]
  }
}

pub spec fn Score.is_of(self, drawn: [Pixel], target: Picture) -> Bool {
  target.width > 0
    and @late.are_all(:late, drawn, target.pixels(), drawn.size)
    and @wrong.are_all(:wrong, drawn, target.pixels(), drawn.size)
}

pub fn score(screen: Screen, target: Picture) -> Score {
  require screen.size == target.height * target.width
  claim result.is_of(screen.pixels, target)

  // A run only passes with the very picture that was asked for, and with no pixel late.
  claim result.is_match() == (screen.pixels == target.pixels() and not screen.pixels.has(late))

  var drawn = Window.on_result(screen, target), wanted = Window.on_target(target)
  var total = Score {}, late_count = 0, wrong_count = 0
  spec (seen, goal, width) = (screen.pixels, target.pixels(), target.width)
  spec var done = 0
  for band in 0..drawn.band_count() {
    invariant drawn.whole() == seen and drawn.width == width and drawn.height == target.height
    invariant wanted.whole() == goal and wanted.width == width and wanted.height == target.height
    invariant done == min(band * bands.rows_per_band(width), target.height) * width
    invariant total.late.are_all(:late, seen, goal, done)
    invariant total.wrong.are_all(:wrong, seen, goal, done)
    invariant late_count == faults(:late, drawn.pixels, wanted.pixels, drawn.rows * width)
    invariant wrong_count == faults(:wrong, drawn.pixels, wanted.pixels, drawn.rows * width)

    is_drawn_new = drawn.move_to(band)
    if wanted.move_to(band) or is_drawn_new {
      size = drawn.rows * drawn.width
      (late_count, wrong_count) = count_misses(drawn.pixels, wanted.pixels, size)
    }

    prove done == drawn.first_row * width
    total.late.add(:late, late_count, drawn, wanted)
    total.wrong.add(:wrong, wrong_count, drawn, wanted)
    spec done += drawn.rows * width
  }

  prove done == seen.size

  total
}

pub proof fn a_full_count_leaves_no_gap(
  fault: Fault,
  drawn: [Pixel],
  wanted: [Pixel],
  from: Int,
  until: Int,
) {
  spec count = faults(fault, drawn, wanted, until) - faults(fault, drawn, wanted, from)

  require 0 <= from <= until
  decreases until

  claim count <= until - from
  claim (count == until - from) == every at in from..until { has_fault(fault, drawn, wanted, at) }

  if from < until {
    a_full_count_leaves_no_gap(fault, drawn, wanted, from, until - 1)
  }
}

inline fn is_wrong(drawn: Pixel, wanted: Pixel) -> Bool { (drawn != late) & (drawn != wanted) }

fn is_miss(fault: Fault, drawn: Pixel, wanted: Pixel) -> Bool {
  match fault {
    :late => drawn == late
    :wrong => is_wrong(drawn, wanted)
  }
}

// Adds the faults of the band that both windows are on.
fn Misses.add(edit self, fault: Fault, count: Int, drawn: Window, wanted: Window) {
  spec seen = drawn.whole()
  spec goal = wanted.whole()
  spec start = drawn.first_row * drawn.width
  spec size = drawn.rows * drawn.width
  proved require drawn.shows(start, size) and wanted.shows(start, size)
  proved require count == faults(fault, drawn.pixels, wanted.pixels, size)
  proved require @are_all(fault, seen, goal, start)
  claim @are_all(fault, seen, goal, start + size)

  proof faults_add_up(fault, drawn, wanted, start, size)
  @count += count
  if count == 0 or @first is not none { return }

  var at = 0
  while not is_miss(fault, drawn.pixels[at], wanted.pixels[at]) {
    invariant 0 <= at < size and faults(fault, drawn.pixels, wanted.pixels, at) == 0

    at += 1
  }

  proof faults_add_up(fault, drawn, wanted, start, at)
  @first = Miss {
    position: drawn.first_row * drawn.width + at,
    drawn: drawn.pixels[at],
    wanted: wanted.pixels[at],
  }
}

proof fn faults_add_up(fault: Fault, drawn: Window, wanted: Window, start: Int, size: Int) {
  require drawn.shows(start, size), wanted.shows(start, size)
  decreases size
  claim faults(fault, drawn.whole(), wanted.whole(), start + size)
    == faults(fault, drawn.whole(), wanted.whole(), start)
      + faults(fault, drawn.pixels, wanted.pixels, size)

  if size > 0 { faults_add_up(fault, drawn, wanted, start, size - 1) }
}

// Returns how many of the first pixels are late, and how many are wrong.
simd fn count_misses(drawn: [Pixel], wanted: [Pixel], size: Size) -> (Int, Int) {
  require size <= drawn.size, size <= wanted.size
  claim result.0 == faults(:late, drawn, wanted, size)
  claim result.1 == faults(:wrong, drawn, wanted, size)

  var late_count = 0, wrong_count = 0, at: Size = 0
  while at + lanes <= size {
    invariant at <= size and late_count == faults(:late, drawn, wanted, at)

    lates = masks.bitmask_x32(k => drawn[at + k] == late)
    wrongs = masks.bitmask_x32(k => is_wrong(drawn[at + k], wanted[at + k]))
    proof a_mask_counts_its_faults(:late, drawn, wanted, at, lates)
    proof a_mask_counts_its_faults(:wrong, drawn, wanted, at, wrongs)
    late_count += lates.count_ones()
    wrong_count += wrongs.count_ones()
    at += lanes
  }

  for rest in at..size {
    invariant late_count == faults(:late, drawn, wanted, rest)
    invariant wrong_count == faults(:wrong, drawn, wanted, rest)

    late_count += Int(drawn[rest] == late)
    wrong_count += Int(is_wrong(drawn[rest], wanted[rest]))
  }

  (late_count, wrong_count)
}

spec fn ones_below(mask: u32, bit: Int) -> Int {
  require 0 <= bit <= lanes

  if bit == 0 { 0 } else { ones_below(mask, bit - 1) + Int((mask >> (bit - 1)) & 1) }
}

proof fn a_mask_counts_its_faults(
  fault: Fault,
  drawn: [Pixel],
  wanted: [Pixel],
  at: Size,
  mask: u32,
) {
  require every k in 0..lanes {
    ((mask >> k) & 1 == 1) == has_fault(fault, drawn, wanted, at + k)
  }

  claim faults(fault, drawn, wanted, at + lanes)
    == faults(fault, drawn, wanted, at) + mask.count_ones()

  prove every k in 0..lanes + 1 {
    faults(fault, drawn, wanted, at + k) == faults(fault, drawn, wanted, at) + ones_below(mask, k)
  }
}
