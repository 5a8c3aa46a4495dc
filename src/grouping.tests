import ./helpers { Script, sightings_in, story_of }

// Returns a line for each collar. At each hour it has a dot for silence, or else the number of the
// first collar in its group.
fn grouped(story: [Text], span: Hours = 3) -> List<Text> {
  hours = by_hour(sightings_in(story, span), span)
  List.filled_by(story.size, collar => {
    marks = hours.map(groups => {
      if groups[collar] is none {
        "."
      } else {
        "{groups.find(groups[collar]) else panic("it's there")}"
      }
    })

    marks.join("")
  })
}

test "a separation is shown from its first hour, but only if it lasts" {
  expect grouped(["aaaaaaaaaaaaaa", "abbbaabbbbaaaa"]) == ["00000000000000", "00000011110000"]
  expect grouped(["aaaaaaaaaaaaaa", "abbbaabbbbaaaa"], span: 4)[1] == "00000000000000"
}

test "groups that only brush past each other stay two" {
  expect grouped(["aaaaaaaaaaaaaa", "bbbbaabbbbaaaa"])[1] == "11111111110000"
}

test "a visitor doesn't make two groups into one" {
  expect grouped(["aaaaaaaaaa", "aaaabbaaaa", "bbbbbbbbbb"])
    == ["0000000000", "0000000000", "2222222222"]
}

test "a collar that wanders and then falls silent stays in its group until it does" {
  expect grouped(["aaaaaaaaaa", "aaaabb...."])[1] == "000000...."
}

test "a collar that's about to fall silent doesn't hold up a split" {
  expect grouped(["aaaaaaa", "aabbbbb", "aab...."]) == ["0000000", "0011111", "001...."]
}

test "a doubtful collar stays with the herd when others leave" {
  expect grouped(["aabbbbb", "aaz....", "aaaaaaa", "aaaaaaa"])
    == ["0000000", "001....", "0012222", "0012222"]
}

test "a collar that's heard again goes with the herd at once, even after a wild first report" {
  expect grouped(["aaaaaaaaa", "aa..a..za"])[1] == "00..0..00"
}

test "a collar that's heard again far away is alone" {
  expect grouped(["aaaaaaaaa", "aa..bbbbb"])[1] == "00..11111"
}

test "groups come back as they were after every collar was silent" {
  expect grouped(["aaaa..a", "bbbb..b", "aaaa..a", "bbbb..b"])
    == ["0000..0", "1111..1", "0000..0", "1111..1"]
}

test "however collars fall silent, a herd that keeps together is one group" (
  script: Script,
  span: u8,
) {
  story = story_of(script).map(line => line.replace("b", "a").replace("c", "a").replace("B", "A"))
  for groups in by_hour(sightings_in(story, 1 + span % 5), 1 + span % 5) {
    expect Set.of(groups.filter_map(group => group)).size <= 1
  }
}

test "a gap in one collar's reports never takes it from the herd" (script: Script, span: u8) {
  // Its estimates are far off, as they are when the herd takes a detour during the gap.
  gappy = story_of(script)[0].replace("b", "a").replace("c", "Z").replace(".", "a")
  lines = grouped(["a".repeat(26), "a{gappy}a"], 1 + span % 5)
  expect lines[1] == "0".repeat(26)
}

// The model has two halves of a herd, which report every hour. They change between one group and
// two at the first hour from which they're seen the other way for the chosen time.
test "every separation and meeting that lasts is shown, and no other" (runs: List<u8>, choice: u8) {
  span = 1 + Int(choice % 5)
  var away: Text = "a"
  for at, run in runs.first_items(12) { away.add(["b", "a"][at % 2].repeat(1 + run % 8)) }

  var expected = "", is_apart = false
  for hour in 0..away.size {
    if away[hour..].starts_with((if is_apart { "a" } else { "b" }).repeat(span + 1)) {
      is_apart = not is_apart
    }

    expected.add(if is_apart { "1" } else { "0" })
  }

  (home, herd) = ("a".repeat(away.size), "0".repeat(away.size))
  expect grouped([home, away, home, away], span) == [herd, expected, herd, expected]
}
