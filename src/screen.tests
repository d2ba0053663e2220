import random

fn Screen.part(self, position: Size, size: Size) -> List<Pixel> {
  var pixels = List<Pixel>.filled(size, 0)
  @read(position, edit pixels)
  pixels
}

test "a screen reads as a plain list does" (seed: u64) {
  var rng = random.new(seed), screen = Screen.new(), model = List<Pixel>(), next = 0
  for _ in 0..30 {
    if model.is_empty() or rng.below(4) == 0 {
      pixels = List.filled_by<Pixel>(1 + rng.below(9), _ => u8(rng.below(17)))
      screen.extend(pixels)
      model.extend(pixels)
    } else {
      source = if rng.below(2) == 0 { next } else { rng.below(model.size) }
      size = 1 + rng.below(min(model.size - source, 12))
      times = 1 + rng.below(2) * rng.below(6)
      screen.repeat(source, size, times)
      model.append(model[source..source + size].repeat(times))
      next = source + size
    }
  }

  expect screen.part(0, screen.size) == model
  for position in 0..model.size {
    size = rng.below(min(model.size - position, 30) + 1)
    expect screen.part(position, size) == model[position..][..size]
    expect model[screen.origin(position, size)..][..size] == model[position..][..size]
  }
}

test "repeats take no memory, and share their origin" {
  var screen = Screen.new()
  screen.extend([1, 2, 3, 4])
  screen.repeat(0, 4, 1 << 50)
  expect screen.part(1 << 40, 6) == [1, 2, 3, 4, 1, 2]
  expect screen.origin(1 << 40, 100) == screen.origin(1 << 41, 100)
}

test "fresh pixels read back across the bands that they're packed in" {
  var rng = random.new(1), screen = Screen.new()
  var model = List.filled_by<Pixel>(60_000, _ => u8(rng.below(16)))
  model[20_000] = pixel.late
  for batch in model.chunks(1000) { screen.extend(batch) }
  for position in 0..30_000 by 4095 {
    expect screen.part(position, 30_000) == model[position..][..30_000]
  }
}
