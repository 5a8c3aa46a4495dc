// What the herder is looking at. This module knows nothing about the screen or the keys.
import text_search
import zone { Zone }
import ./bands { Band }
import ./braid { Braid }
import ./entries { Entry }
import ./grouping { all_collars }
import ./land { Land }
import ./outlook { Hours }
import ./season { Season }
import ./sightings { Meters, Sightings }
import ./timeline { Timeline }

pub type EntrySize = Int where it >= 1

// The state is copied for each key, so what's large in it is frozen.
pub type App {
  pub readonly season: Frozen<Season>,
  pub readonly land: Frozen<Land>,
  pub readonly local: Frozen<Zone>,
  pub readonly near: Meters,
  pub readonly span: Hours,
  pub readonly braid: Frozen<Braid>,
  pub timeline: Timeline,
  pub followed: Size? = none,  // A collar.
  pub at_least: EntrySize = 1,
  last_jump: Size? = none,  // Says which entry is shown, when several share an hour.
}
  // What's drawn is always for this season, at the distance and the time that the header gives.
  claim @braid
    == Braid.new(Sightings.new(@season.positions, @season.names.size, @near, @span), @span)

fn braid_of(season: Season, near: Meters, span: Hours) -> Braid {
  Braid.new(Sightings.new(season.positions, season.names.size, near, span), span)
}

// Most collars haven't reported yet in the season's first hour, so this is the earliest hour of the
// first day at which the fewest are silent.
fn opening_hour(season: Season) -> Size {
  season.positions.first_items(24).find_min_by(hour => hour.count(position => position is :silent))
    else panic("a season has an hour")
}

pub fn App.new(take season: Season, take local: Zone, near: Meters, span: Hours) -> App {
  claim result.near == near and result.span == span

  var timeline = Timeline.new(season.hour_count())
  timeline.center_on(opening_hour(season))
  App {
    timeline,
    braid: Frozen.of(braid_of(season, near, span)),
    land: Frozen.of(Land.new(season)),
    season: Frozen.of(season),
    local: Frozen.of(local),
    near,
    span,
  }
}

pub fn App.hour(self) -> Size { @timeline.hour }

// Formats an hour of the season in local time.
pub fn App.format(self, pattern: Str, hour: Int) -> Text {
  @local.format(pattern, @season.time(hour))
}

pub fn App.date_and_hour(self, hour: Size) -> Text { @format("%-d %b %Y %H:%M", hour) }

// The collar has to be heard at that hour.
pub fn App.band_of(self, collar: Size, hour: Size) -> read Band {
  @braid.bands.all[
    @braid.bands.of_collar(collar, hour) else panic("a collar that's heard has a band")
  ]
}

pub fn App.keeps(self, entry: Entry) -> Bool { entry.is_kept(@at_least, @followed) }

// Returns the places in `braid.entries` of those that the herder's choices keep.
pub fn App.kept(self) -> List<Size> {
  claim every at, index in result {
    index < @braid.entries.size and every earlier in 0..at { result[earlier] < index }
  }

  claim every index, entry in @braid.entries {
    result.has(index) == entry.is_wanted(@at_least, @followed)
  }

  List
    .filled_by(@braid.entries.size, index => Size(index))
    .filter(index => @keeps(@braid.entries[index]))
}

// Returns the place in `braid.entries` of the one at the cursor.
pub fn App.entry_index(self) -> Size? {
  if @last_jump is some(index) and @braid.entries[index].hour() == @hour() { return index }
  @braid.entries.find_where(entry => entry.hour() == @hour() and @keeps(entry))
    else @braid.entries.find_where(entry => entry.hour() == @hour())
}

pub fn App.entry(self) -> Entry? { @braid.entries[try @entry_index()] }

pub type Direction = earlier | later

// The entry at `index` is kept, and lies that way from the one at the cursor, or from the
// cursor.
spec fn App.is_ahead(self, index: Int, direction: Direction) -> Bool {
  entry = @braid.entries[index]
  distance = if @entry_index() is some(current) { index - current } else { entry.hour() - @hour() }
  entry.is_wanted(@at_least, @followed)
    and if direction is :later { distance > 0 } else { distance < 0 }
}

// Goes to the next parting, reunion or turn-up that way. Returns false if there isn't one.
pub fn App.jump(edit self, direction: Direction) -> Bool {
  spec count = (old @braid).entries.size
  claim result == any index in 0..count { (old self).is_ahead(index, direction) }

  // No kept entry is passed over, even within an hour.
  claim if result {
    @entry_index() is some(target)
      and target < count
      and (old self).is_ahead(target, direction)
      and every index in 0..count {
        if (old self).is_ahead(index, direction) {
          if direction is :later { target <= index } else { index <= target }
        }
      }
  }

  current = @entry_index()
  split = current else @braid.entries.partition_point(entry => entry.hour() < @hour())
  kept = @kept().filter(index => index != current)
  found = match direction {
    :earlier => kept.last_where(index => index < split)
    :later => kept.first_where(index => index >= split)
  }

  @jump_to(found else return false)
  true
}

pub fn App.jump_to(edit self, index: Size) {
  claim @entry_index() == index

  @timeline.center_on(@braid.entries[index].hour())
  @last_jump = index
}

// Returns the place in `braid.entries` of the kept entry at the cursor, or else of the first entry
// that isn't before the cursor, which may be hidden or past the end.
pub fn App.place_in_log(self) -> Size {
  if @entry_index() is some(index) and @keeps(@braid.entries[index]) { return index }
  @braid.entries.partition_point(entry => entry.hour() < @hour())
}

// Returns the collars whose names have `query` in them. An exact name comes first, and then those
// who left, arrived or turned up at the cursor, since they're the likeliest to be followed.
pub fn App.search(self, query: Str) -> List<Size> {
  names = @season.names[..]
  movers = Set.of(if @entry() is some(entry) { entry.movers() } else { [] })
  all_collars(names.size)
    .filter(collar => text_search.contains(names[collar], query) or query.is_empty())
    .sorted_by(
      collar => (not text_search.equals_no_case(names[collar], query), not movers.has(collar))
    )
}

const span_choices: [Hours; 11] = [1, 2, 3, 6, 12, 24, 48, 72, 120, 168, 336]
const near_choices: [Meters; 11] = [100, 200, 300, 500, 750, 1000, 1500, 2000, 3000, 5000, 10_000]
const size_choices: [EntrySize; 7] = [1, 2, 3, 5, 10, 20, 50]

pub type Setting = span | near
pub type Turn = less | more

fn next_choice<T: Ordered + Copy>(choices: [T], current: T, turn: Turn) -> T? {
  match turn {
    :less => choices.last_where(choice => choice < current)
    :more => choices.first_where(choice => choice > current)
  }
}

// Takes the next choice of time or distance, if there is one, and groups the season again.
pub fn App.adjust(edit self, setting: Setting, turn: Turn) {
  match setting {
    :span => @span = next_choice(span_choices, @span, turn) else return
    :near => @near = next_choice(near_choices, @near, turn) else return
  }

  @braid = Frozen.of(braid_of(@season, @near, @span))
  @last_jump = none
}

// Takes the next choice of size, if there is one.
pub fn App.step_size(edit self, turn: Turn) {
  @at_least = next_choice(size_choices, @at_least, turn) else return
}
