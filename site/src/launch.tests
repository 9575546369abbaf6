test "every speed and spin is read as it was meant, with a decimal point or a decimal comma" {
  (point, separator) = each((".", ","), (",", "."))
  for setting in lowest_setting..=highest_setting {
    (thousands, rest) = (setting / 1000, (setting % 1000).zero_pad(3))
    for speed in ["{thousands}{point}{rest}", "{F64(setting) / 1000.0}".replace(".", point)] {
      expect (speed, read_setting(speed, 1000.0) else 0) == (speed, setting)
    }

    grouped = if thousands == 0 { rest } else { "{thousands}{separator}{rest}" }
    for spin in ["{setting}", "{setting}{point}0", "{setting}{point}125", grouped] {
      expect (spin, read_setting(spin, 1.0) else 0) == (spin, setting)
    }
  }
}
