import ./braid { Braid }
import ./helpers { Script, sightings_in, whole_story_of }

test "groups that are out at the same time go on each side of the herd" {
  story: List<Text> = ["aaaaaaaaa", "aaaaaaaaa", "aaaaaaaaa", "abbbbbbba", "aaaccccaa"]
  lanes = Lanes.new(Braid.new(sightings_in(story, 2), 2).bands, 20)
  expect lanes.levels == [3, 9, 0] and lanes.height == 10
}

test "no band covers another, or lies outside the picture" (script: Script, rows: u8) {
  bands = Braid.new(sightings_in(whole_story_of(script), 1), 1).bands
  lanes = Lanes.new(bands, Size(rows % 20))
  var cells = Set<(Int, Int)>()
  for id, band in bands.all {
    for at, size in band.sizes {
      for level in lanes.levels[id]..lanes.levels[id] + lanes.scale.rows(size) {
        expect 0 <= level < lanes.height and not cells.has((band.first + at, level))
        cells.add((band.first + at, level))
      }
    }
  }
}
