// The settings that most tests start from. All are at full strength, with no feather.

import ../../gentleskin { Settings }

// With no limit, for a small picture.
pub const full = Settings { strength: 100, limit: 255, radius: 32 }

// For the blotch that `squared` draws, with a photographer's usual limit.
pub const usual = Settings { strength: 100, limit: 40, radius: 60 }

// The same with limit enough for most spots, but with none healed.
pub const fading = Settings { ..usual, limit: 120 }

pub fn healing_up_to(spot_size: Int) -> Settings { Settings { ..fading, spot_size } }

// Heals what `dot` draws, and what `Scene.spots` lists unless it's given a size.
pub const healing = healing_up_to(12)

// Heals even the deepest spot.
pub fn unlimited(spot_size: Int) -> Settings { Settings { ..healing_up_to(spot_size), limit: 255 } }
