// What the player chooses for a toss. The settings are whole numbers, so that a toss can be written
// down and repeated exactly.
import json { Json }

pub const lowest_setting = 800
pub const highest_setting = 4000

pub type Setting = Int where lowest_setting <= it <= highest_setting

pub fn nearest_setting(amount: F64) -> Setting {
  amount.round().to_int_clamped(lowest_setting, highest_setting)
}

// The setting that's nearest to what was typed, or none if that isn't a number.
pub fn read_setting(typed: Str, steps_a_unit: F64) -> Setting? {
  number = typed.trim().replace(",", ".")

  // Both 2,500 and 2.500 are 2500 steps, whether the mark is a speed's point or a spin's thousands.
  if number.cut('.') is (first, some(rest)) and first.size == 1 and rest.size == 3 {
    if (first + rest).parse_digits(10) is some(steps) { return nearest_setting(F64(steps)) }
  }

  amount = try number.to_float()
  nearest_setting(amount * steps_a_unit)
}

// The speed is in millimeters a second, and the spin is in degrees a second.
pub data Launch { speed: Setting, spin: Setting }
pub Launch is Json

// A speed in meters a second, such as "2.500".
pub fn speed_text(speed: Int) -> Text { "{speed / 1000}.{(speed % 1000).zero_pad(3)}" }

pub fn Launch.describe(self) -> Text { "{speed_text(@speed)} m/s, {@spin}°/s" }

// Which of a launch's two settings a control is for.
pub table Dial | title: Str | unit: Str | steps_a_unit: F64 {
  speed        | "Speed"    | "m/s"     | 1000.0
  spin         | "Spin"     | "°/s"     | 1.0
}

pub fn Launch.setting(self, dial: Dial) -> Setting {
  if dial == :speed { @speed } else { @spin }
}

pub fn Launch.text_of(self, dial: Dial) -> Text {
  if dial == :speed { speed_text(@speed) } else { "{@spin}" }
}

pub fn Launch.with_setting(self, dial: Dial, setting: Setting) -> Launch {
  claim result.setting(dial) == setting
  claim every other: Dial { other == dial or result.setting(other) == @setting(other) }

  if dial == :speed { Launch { ..self, speed: setting } } else { Launch { ..self, spin: setting } }
}

// The bounce is the share of its speed that a point of the coin keeps when it hits the surface.
pub table Surface | title: Str | bounce: F64 | friction: F64 {
  felt            | "Felt"     | 0.18        | 0.55
  wood            | "Wood"     | 0.38        | 0.3
  stone           | "Stone"    | 0.55        | 0.2
}

pub Surface is Json
