// Colors, and the tiles that the cutaway is drawn with.
import extra/tui

// A color, written as 0xRRGGBB.
pub type Rgb = Int

// Every kind of cell has its own glyph, so that the picture can be read without color.
pub data Tile { glyph: Text = " ", ink: Rgb = 0, paper: Rgb, is_bold: Bool = false }

// Returns the color that's this share of the way from one to the other.
pub fn blend(from: Rgb, to: Rgb, share: F64) -> Rgb {
  percent = (share * 100.0).to_int_clamped(0, 100)
  var mixed = 0
  for shift in [16, 8, 0] {
    (a, b) = ((from >> shift) & 255, (to >> shift) & 255)
    mixed = mixed * 256 + a + (b - a) * percent / 100
  }

  mixed
}

pub fn darker(color: Rgb, share: F64) -> Rgb { blend(color, 0, share) }

pub fn is_bright(rgb: Rgb) -> Bool {
  3 * (rgb >> 16) + 6 * ((rgb >> 8) & 255) + (rgb & 255) > 1150
}

pub fn color(rgb: Rgb) -> tui.Color { :rgb(u8.wrap(rgb >> 16), u8.wrap(rgb >> 8), u8.wrap(rgb)) }

pub fn Tile.style(self) -> tui.Style {
  tui.Style { color: color(@ink), background: color(@paper), bold: @is_bold }
}

// A number from 0 to 99 that looks random, and is always the same for one position.
pub fn speckle(x: Int, y: Int) -> Int {
  mixed = (u64.wrap(x) *% 0x9E3779B97F4A7C15) +% (u64.wrap(y) *% 0xC2B2AE3D27D4EB4F)
  Int((((mixed ^ (mixed >> 29)) *% 0xBF58476D1CE4E5B9) >> 40) % 100)
}

expect blend(0x000000, 0xFF8040, 0.5) == 0x7F4020
expect blend(0x123456, 0xFFFFFF, each(-1.0, 0.0)) == 0x123456
