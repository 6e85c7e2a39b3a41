// Each part goes from 0 to 1.
pub data Color { red: F64, green: F64, blue: F64 }
pub Color is vector

pub fn hex(code: Int) -> Color {
  Color { red: F64(code >> 16), green: F64((code >> 8) & 255), blue: F64(code & 255) } / 255.0
}

pub fn Color.toward(self, other: Color, share: F64) -> Color { self + (other - self) * share }

// The color that this one looks under a colored light.
pub fn Color.under(self, light: Color) -> Color {
  Color { red: @red * light.red, green: @green * light.green, blue: @blue * light.blue }
}

// From its lowest byte up, this has red, green, blue and opacity.
pub type Pixel = u32

pub fn Color.pixel(self) -> Pixel {
  u32(to_byte(@red)) | (u32(to_byte(@green)) << 8) | (u32(to_byte(@blue)) << 16) | 0xff00_0000
}

pub fn Color.css(self) -> Text { "rgb({to_byte(@red)} {to_byte(@green)} {to_byte(@blue)})" }

pub fn to_byte(part: F64) -> u8 { u8((part * 255.0 + 0.5).to_int_clamped(0, 255)) }

expect hex(0xff3300) == Color { red: 1.0, green: 0.2, blue: 0.0 }
