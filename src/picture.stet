// A picture with one square pixel for each cell of the ground, which is shown in half blocks.
import extra/tui { Frame, Style }
import ./ground { width }

pub data Rgb { red: u8, green: u8, blue: u8 }

pub fn rgb(hex: u32) -> Rgb {
  Rgb { red: u8.wrap(hex >> 16), green: u8.wrap(hex >> 8), blue: u8.wrap(hex) }
}

// Returns the color that is `percent` of the way to `other`.
pub fn Rgb.mix(self, other: Rgb, percent: Int) -> Rgb {
  require 0 <= percent <= 100

  Rgb {
    red: mix_channel(@red, other.red, percent),
    green: mix_channel(@green, other.green, percent),
    blue: mix_channel(@blue, other.blue, percent),
  }
}

fn mix_channel(from: Int, to: Int, percent: Int) -> u8 { u8(from + (to - from) * percent / 100) }

pub fn Rgb.color(self) -> tui.Color { :rgb(@red, @green, @blue) }

// Solid pixels are drawn as ink, so that a terminal with no colors still shows their outline.
data Pixel { color: Rgb, is_solid: Bool }

pub type Picture { pub readonly levels: Size, pixels: List<Pixel> }

// Returns a sky that fades from `zenith` down to `horizon`.
pub fn Picture.new(levels: Size, zenith: Rgb, horizon: Rgb) -> Picture {
  pixels = List.filled_by(levels * width, index => {
    Pixel { color: horizon.mix(zenith, index / width * 100 / levels), is_solid: false }
  })

  Picture { levels, pixels }
}

// Like `tint`, this leaves out whatever is outside the picture.
pub fn Picture.paint(edit self, column: Int, level: Int, color: Rgb) {
  if @index(column, level) is some(at) { @pixels[at] = Pixel { color, is_solid: true } }
}

pub fn Picture.tint(edit self, column: Int, level: Int, color: Rgb, percent: Int) {
  if @index(column, level) is some(at) { @pixels[at].color = @pixels[at].color.mix(color, percent) }
}

pub fn Picture.blend(edit self, other: Picture, percent: Int) {
  require other.levels == @levels

  for at, edit pixel in @pixels {
    pixel.color = pixel.color.mix(other.pixels[at].color, percent)
    if other.pixels[at].is_solid { pixel.is_solid = true }
  }
}

fn Picture.index(self, column: Int, level: Int) -> Int? {
  if 0 <= column < width and 0 <= level < @levels { level * width + column } else { none }
}

// Each pixel takes `zoom` columns of the frame, and `zoom` half rows.
pub fn Picture.draw(self, edit frame: Frame, zoom: Int) {
  for row in 0..@levels * zoom / 2 {
    upper = @levels - 1 - row * 2 / zoom
    lower = @levels - 1 - (row * 2 + 1) / zoom
    for column in 0..width {
      (glyph, style) = half_blocks(@pixels[upper * width + column], @pixels[lower * width + column])
      for part in 0..zoom { frame.put(column * zoom + part, row, glyph, style) }
    }
  }
}

fn half_blocks(upper: Pixel, lower: Pixel) -> (Str, Style) {
  (top, bottom) = (upper.color.color(), lower.color.color())
  if not upper.is_solid and not lower.is_solid { return (" ", Style { background: top }) }
  if lower.is_solid and not upper.is_solid {
    return ("▄", Style { color: bottom, background: top })
  }

  (if top == bottom { "█" } else { "▀" }, Style { color: top, background: bottom })
}

test "two levels share a row, or take one each when zoomed" {
  var picture = Picture.new(2, rgb(0), rgb(0))
  for (column, level) in [(0, 0), (1, 1), (2, 0), (2, 1), (-1, 0), (0, 2)] {
    picture.paint(column, level, rgb(0xff0000))
  }

  var plain = Frame.new((width, 1)), zoomed = Frame.new((2 * width, 2))
  picture.draw(edit plain, 1)
  picture.draw(edit zoomed, 2)
  expect plain.text().trim_end() == "▄▀█"
  expect zoomed.text().lines().map(line => copy line.trim_end()) == ["  ████", "██  ██"]
}
