import ./helpers { sightings_in }

fn apart_for_3_hours(a: Str, b: Str) -> Outlook { of(sightings_in([a, b]), 0, 1, :apart, 0, 3) }

test "a separation lasts if it's as long as the chosen time" {
  expect apart_for_3_hours("aaaaa", "bbbba") is :lasts(3)
  expect apart_for_3_hours("aaaaa", "bbbab") is :ends(3)
}

test "it isn't known to last past silence or the end of the season" {
  expect apart_for_3_hours("aaaaaaaa", "bbb.bbbb") is :unknown
  expect apart_for_3_hours("aaa", "bbb") is :unknown
}

test "it's measured between reports, so estimates and one wild report aren't enough" {
  expect apart_for_3_hours("aaaaaaaa", "BBBBBBBa") is :ends(7)
  expect apart_for_3_hours("aaaaaaaa", "BCDzDCBa") is :ends(7)
  expect apart_for_3_hours("aAAAaAAA", "BBbBBBbB") is :lasts(6)
}

test "staying together is judged in the same way" {
  expect of(sightings_in(["abcd", "abcd"]), 0, 1, :together, 0, 3) is :lasts(3)
  expect of(sightings_in(["abcd", "abca"]), 0, 1, :together, 0, 3) is :ends(3)
}
