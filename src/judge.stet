// Counts the pixels that missed their target.
import masks
import ./picture { Picture }
import ./pixel { Pixel, lanes, late }
import ./screen { Screen }
import ./window { Window }

pub data Miss { row: Size, column: Size, drawn: Pixel, wanted: Pixel }

// How many pixels missed in one way, and where the beam first saw that.
pub data Misses { count: Int = 0, first: Miss? = none }
pub data Score { late: Misses = Misses {}, wrong: Misses = Misses {} }

pub fn Score.is_match(self) -> Bool { @late.count == 0 and @wrong.count == 0 }

pub fn score(screen: Screen, target: Picture) -> Score {
  var drawn = Window.on_result(screen, target), wanted = Window.on_target(target)
  var total = Score {}, late_count = 0, wrong_count = 0
  for band in 0..drawn.band_count() {
    is_drawn_new = drawn.move_to(band)
    if wanted.move_to(band) or is_drawn_new {
      size = drawn.rows * drawn.width
      (late_count, wrong_count) = count_misses(drawn.pixels[..size], wanted.pixels[..size])
    }

    total.late.add(late_count, drawn, wanted, (seen, _) => seen == late)
    total.wrong.add(wrong_count, drawn, wanted, is_wrong)
  }

  total
}

// A late pixel isn't also counted as wrong.
inline fn is_wrong(drawn: Pixel, wanted: Pixel) -> Bool { (drawn != late) & (drawn != wanted) }

fn Misses.add(
  edit self,
  count: Int,
  drawn: Window,
  wanted: Window,
  is_miss: fn(Pixel, Pixel) -> Bool,
) {
  @count += count
  if count == 0 or @first is not none { return }

  var at = 0
  while not is_miss(drawn.pixels[at], wanted.pixels[at]) { at += 1 }
  @first = Miss {
    row: drawn.first_row + at / drawn.width,
    column: at % drawn.width,
    drawn: drawn.pixels[at],
    wanted: wanted.pixels[at],
  }
}

// Returns how many pixels are late, and how many are wrong.
simd fn count_misses(drawn: [Pixel], wanted: [Pixel]) -> (Int, Int) {
  require drawn.size == wanted.size

  var late_count = 0, wrong_count = 0, at: Size = 0
  while at + lanes <= drawn.size {
    late_count += masks.bitmask_x32(k => drawn[at + k] == late).count_ones()
    wrong_count += masks.bitmask_x32(k => is_wrong(drawn[at + k], wanted[at + k])).count_ones()
    at += lanes
  }

  for rest in at..drawn.size {
    late_count += Int(drawn[rest] == late)
    wrong_count += Int(is_wrong(drawn[rest], wanted[rest]))
  }

  (late_count, wrong_count)
}
