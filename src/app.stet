// What the herder is looking at. This module knows nothing about the screen or the keys.
import ./season { Season }

// The state is copied for each key, so what's large in it is frozen.
pub type App { pub readonly season: Frozen<Season> }

pub fn App.new(take season: Season) -> App { App { season: Frozen.of(season) } }
