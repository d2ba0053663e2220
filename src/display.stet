// Draws a screen as lines of text.
import ./beam { Pixel, Screen }
import ./picture

const error_symbol: u8 = '!'

// Returns one line for each row of pixels.
pub fn lines(screen: Screen) -> List<Text> { screen.map(row => row.map(symbol).utf8_lossy()) }

fn symbol(pixel: Pixel) -> u8 {
  match pixel {
    :drawn(color) => picture.symbol(color)
    :late => error_symbol
  }
}
