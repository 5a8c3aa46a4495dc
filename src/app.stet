// What the herder is looking at. This module knows nothing about the screen or the keys.
import zone { Zone }
import ./braid { Braid }
import ./outlook { Hours }
import ./season { Season }
import ./sightings { Meters, Sightings }
import ./timeline { Timeline }

// The state is copied for each key, so what's large in it is frozen.
pub type App {
  pub readonly season: Frozen<Season>,
  pub readonly local: Frozen<Zone>,
  pub readonly near: Meters,
  pub readonly span: Hours,
  pub readonly braid: Frozen<Braid>,
  pub timeline: Timeline,
}

pub fn App.new(take season: Season, take local: Zone, near: Meters, span: Hours) -> App {
  seen = Sightings.new(season.positions, season.names.size, near)
  App {
    timeline: Timeline.new(season.hour_count()),
    braid: Frozen.of(Braid.new(seen, span)),
    season: Frozen.of(season),
    local: Frozen.of(local),
    near,
    span,
  }
}

pub fn App.hour(self) -> Size { @timeline.hour }

// Formats an hour of the season in local time.
pub fn App.format(self, pattern: Str, hour: Int) -> Text {
  @local.format(pattern, @season.time(hour))
}
