// Writes a number of minutes as hours and minutes.
pub fn hours(minutes: Int) -> Text {
  claim every whole: Size {
    every rest in 0..60 {
      if minutes == 60 * whole + rest {
        result == signed_decimal(whole) + ":" + zero_padded(rest, 2)
      }
    }
  }

  "{minutes / 60}:{(minutes % 60).zero_pad(2)}"
}

expect hours(5) == "0:05"
expect hours(1500) == "25:00"
