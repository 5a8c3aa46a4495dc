// The ground that the herd covered in the season, which is the small map's only background.
import ./geo { Plane }
import ./season { Season }

// Meters east and north.
pub type Spot = (F64, F64)

pub type Land { pub readonly plane: Plane, pub readonly spots: List<Spot> }

const max_spots = 6000

// Each spot is the middle one of three hours, on each axis. That leaves out wild reports, which
// would stretch the map until the herd's land was a dot.
pub fn Land.new(season: Season) -> Land {
  var trios = List<List<geo.Point>>()
  stride = (season.hour_count() * season.names.size).ceil_div(max_spots)
  for collar in 0..season.names.size {
    heard = season.positions.filter_map(hour => if hour[collar] is :reported(point) {
      point
    } else {
      none
    })

    step = max(stride * heard.size / season.hour_count(), 1)
    for at in 0..heard.size by step {
      trios.push(copy heard[..min(at + 3, heard.size)].last_items(3))
    }
  }

  plane = Plane.at(geo.center(trios.map(trio => trio[0])))
  spots = trios.map(trio => {
    near = trio.map(point => plane.project(point))
    (
      near.sorted_by(spot => spot.0)[near.size / 2].0,
      near.sorted_by(spot => spot.1)[near.size / 2].1,
    )
  })

  Land { plane, spots }
}
