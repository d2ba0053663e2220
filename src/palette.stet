// How each pixel looks in the color style.
import ./pixel { Color, Pixel, color_count, late }

// 0xRRGGBB.
pub type Rgb = u32 where it <= 0xffffff

const error_rgb: Rgb = 0xff00ff

pub type Palette { rgbs: [Rgb; color_count] }
  claim every color in 0..color_count { @rgbs[color] != error_rgb }

// These run round the rainbow, so that arithmetic on them makes smooth shades.
pub fn Palette.usual() -> Palette {
  Palette {
    rgbs: [
      0x14121f, 0x3b1f4a, 0x7a2548, 0xc4373f, 0xef7135, 0xfbb040, 0xfdea7a, 0xa5d957,
      0x45ad5a, 0x1b7f70, 0x1d4e89, 0x2f7fd1, 0x5fbcf0, 0xb4e6f5, 0x8a93a6, 0xffffff,
    ],
  }
}

pub fn Palette.rgb(self, pixel: Pixel) -> Rgb {
  claim (result == error_rgb) == (pixel == late)

  if pixel == late { error_rgb } else { @rgbs[pixel] }
}

// Returns false for the error color, which would let a pixel that's on time pass for a late one.
pub fn Palette.set(edit self, color: Color, rgb: Rgb) -> Bool {
  claim result == (rgb != error_rgb)
  claim every pixel: Pixel {
    @rgb(pixel) == if result and pixel == color { rgb } else { (old self).rgb(pixel) }
  }

  if rgb == error_rgb { return false }
  @rgbs[color] = rgb
  true
}
