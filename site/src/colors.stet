// The colors that the canvases share. style.css has the same ones for the markup.
import ./coin { Face }

pub data Color { red: u8, green: u8, blue: u8 }

pub const night = Color { red: 14, green: 17, blue: 22 }
pub const chalk = Color { red: 236, green: 230, blue: 218 }
pub const mint = Color { red: 126, green: 240, blue: 200 }

pub table of_face(face: Face) -> Color {
  :heads => Color { red: 214, green: 154, blue: 62 }
  :tails => Color { red: 48, green: 104, blue: 148 }
  :edge  => Color { red: 255, green: 255, blue: 255 }
}

pub fn Color.css(self, opacity: F64 = 1.0) -> Text {
  "rgb({@red} {@green} {@blue} / {opacity.to_fixed(3)})"
}
