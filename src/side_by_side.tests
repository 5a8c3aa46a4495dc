// Ten days of a herd that some animals leave side by side. Near is 1 km, and a separation has to
// last for 12 hours.
import ./herds { app_of, at_home }
import ./trips { collar, may, show }

fn walked(hour: Int) -> Int { (hour - may(5, 0)).clamp(0, 9) * 1001 }

test "two that leave side by side change groups together, though one reports less often" {
  var reports = at_home()
  reports["Away1"] = collar(6, hour => walked(hour), first: 3)
  reports["Away2"] = collar(12, hour => walked(hour))
  expect show(reports).changes() == ["Parting 5 May 1h: Away1 Away2 | Home1 Home2 Home3"]
  expect app_of(reports, at_least: 2).stops() == [0]
}
