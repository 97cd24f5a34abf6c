// Weeks that several modules' tests use.
import ./planner
import ./tours { Region }
import ./week { Haul, Week }

const two_valleys_file: [u8] = embed "../examples/two-valleys.json"

pub fn two_valleys_json() -> Text { two_valleys_file.utf8_lossy() }
pub fn two_valleys() -> Week { Week.read(two_valleys_file) }

// Asks the real Python for a week's road times.
pub fn region_of(take week: Week) -> Region { planner.with_road_times(week) }

// The hauls of the two valleys.
pub const sawlogs = Haul { wood: "sawlogs", forest: "Pine Ridge", mill: "East Sawmill" }
pub const pulpwood = Haul { wood: "pulpwood", forest: "Spruce Lake", mill: "West Pulp" }
pub const chips = Haul { wood: "chips", forest: "Spruce Lake", mill: "West Pulp" }
