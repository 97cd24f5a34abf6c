// Weeks that several modules' tests use.
import ./week { Week }

const two_valleys_file: [u8] = embed "../examples/two-valleys.json"

pub fn two_valleys_json() -> Text { two_valleys_file.utf8_lossy() }
pub fn two_valleys() -> Week { Week.read(two_valleys_file) }
