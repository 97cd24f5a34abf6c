// Writes a number of minutes as hours and minutes.
pub fn hours(minutes: Int) -> Text { "{minutes / 60}:{(minutes % 60).zero_pad(2)}" }

expect hours(5) == "0:05"
expect hours(1500) == "25:00"
