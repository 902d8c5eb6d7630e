// Colors that can be blended.

pub data Color { red: F64, green: F64, blue: F64 }

pub fn rgb(code: u32) -> Color {
  Color { red: F64(code >> 16), green: F64((code >> 8) & 255), blue: F64(code & 255) }
}

pub fn Color.blend(self, other: Color, share: F64) -> Color {
  part = share.clamp(0.0, 1.0)
  Color {
    red: @red + (other.red - @red) * part,
    green: @green + (other.green - @green) * part,
    blue: @blue + (other.blue - @blue) * part,
  }
}

pub fn Color.css(self, alpha: F64 = 1.0) -> Text {
  "rgb({@red.round()} {@green.round()} {@blue.round()} / {alpha.clamp(0.0, 1.0).to_fixed(2)})"
}

expect rgb(0x102030).blend(rgb(0x304050), 0.5) == rgb(0x203040)
