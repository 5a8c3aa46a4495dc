// Ten days of the three and Last, which reports off the hour, and once from somewhere that it never
// was. Near is 1 km, and a separation has to last for 12 hours.
import ./app { App }
import ./collars { far, may }
import ./helpers { report }
import ./herds { app_of, at_home }
import ./printout

const wild = 55_598  // Latitude 69.5, in meters north of home.

// Last reports at a quarter past the hour. The data ends at the hour `end`.
fn with_last(period: Int, meters: fn(Int) -> Int?, end: Int = may(11, 0)) -> App {
  var herd = at_home()
  for _, edit own in herd { own.truncate(end + 1) }
  for hour in 0..end by period {
    herd.get_or_insert("Last", []).push(report(1h * hour + 15m, meters(hour) else continue))
  }

  app_of(herd)
}

fn is_in_outage(hour: Int) -> Bool { may(3, 0) <= hour < may(7, 0) }

test "a wild report just before a collar's last doesn't show it leaving" {
  app = with_last(
    12,
    hour => if hour > may(5, 12) { none } else if hour == may(5, 0) { wild } else { 0 },
    end: each(may(11, 0), may(5, 18)),
  )
  expect app.braid.entries == []
  for groups in app.braid.groups[..=may(5, 12)] { expect groups[3] == groups[0] }
}

test "a wild second report after a silence makes no turn-up" {
  app = with_last(12, hour => if is_in_outage(hour) {
    none
  } else if hour == may(7, 12) {
    wild
  } else {
    0
  })

  expect app.braid.entries == []
}

test "nor does it move a real turn-up" {
  app = with_last(1, hour => {
    if is_in_outage(hour) { return none }
    if hour < may(7, 0) { 0 } else if hour == may(7, 1) { wild } else { far }
  })

  expect printout.text_of(app).lines()[1..] == ["1,2026-05-07 00:00,turned up,69.081,23.000,1,Last"]
}
