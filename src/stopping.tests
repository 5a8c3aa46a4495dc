// Ten days of a herd that parts just as a collar stops. Near is 1 km, and a separation has to last
// for 12 hours.
import ./herds { herd_of, joined, three }
import ./trips { collar, may, show }

const four: [Str; 4] = ["Away1", "Away2", "Away3", "Away4"]

test "a collar that's last heard beside those that stay isn't listed with the many that leave" {
  reports = joined([
    herd_of(three, collar(4, _ => 0, first: 2)),
    herd_of(four, collar(4, hour => if hour < may(5, 0) { 0 } else { 1557 })),
    herd_of(["Last"], collar(4, hour => if hour <= may(5, 0) { 0 } else { none })),
  ])

  expect show(reports).changes()
    == ["Parting 4 May 23h: Away1 Away2 Away3 Away4 | Home1 Home2 Home3 Last"]
}
