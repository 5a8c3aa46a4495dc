// Follows groups from hour to hour, so that each can be drawn as one band. At a parting or a
// reunion, the band goes on with the most collars.
import ./grouping { Groups }
import ./roll

pub data Band {
  first: Size,
  // Its collars at each hour from `first`. It's 0 while they're all silent.
  sizes: List<Size> = [],
  letter: Size? = none,  // Its place in the alphabet. A band that's only ever one animal has none.
  has_merged: Bool = false,  // It ends because its animals joined other bands, and not in silence.
}

pub fn Band.end(self) -> Size { @first + @sizes.size }

// Outside the band's hours, this is its size at its nearer end.
pub fn Band.size_at(self, hour: Int) -> Size { @sizes[(hour - @first).clamp(0, @sizes.size - 1)] }

pub fn Band.largest(self) -> Size { @sizes.max() else panic("a band lasts an hour or more") }

// Collars that go from one band to another. `hour` is their first in the new one.
pub data Flow { hour: Size, from: Size, to: Size, count: Int }

pub type Bands {
  pub readonly all: List<Band> = [],  // In the order they begin.
  pub readonly flows: List<Flow> = [],
  by_hour: List<List<Size?>> = [],  // Each collar's band.
}

// Returns none while the collar is silent.
pub fn Bands.of_collar(self, collar: Size, hour: Size) -> Size? { @by_hour[hour][collar] }

// How many collars of one of this hour's groups were last heard in a band. `is_unbroken` says that
// this was an hour ago, so that they were seen to come from it.
type Share { part: Size, band: Size, count: Int, is_unbroken: Bool }

// Returns the shares in the order of their right to carry on a band.
fn Bands.shares(self, parts: [List<Size>], last_band: [Size?], hour: Size) -> List<Share> {
  var shares = List<Share>()
  for part, collars in parts {
    unbroken = collars.filter(collar => hour > 0 and @of_collar(collar, hour - 1) is not none)
    is_unbroken = not unbroken.is_empty()
    var counts = Map<Size, Int>()
    for collar in if is_unbroken { unbroken[..] } else { collars[..] } {
      if last_band[collar] is some(band) { counts.increment(band) }
    }

    for band, count in counts { shares.push(Share { part, band, count, is_unbroken }) }
  }

  shares.sort_by(share => (not share.is_unbroken, -share.count, share.band))
  shares
}

// Returns the band that each group carries on, or a new one.
fn Bands.choose_bands(edit self, part_count: Size, shares: [Share], hour: Size) -> List<Size> {
  var chosen = Map<Size, Size>(), taken = Set<Size>()
  for share in shares {
    band = @all[share.band]
    has_fallen_silent = band.end() < hour and not band.has_merged
    is_free = (share.is_unbroken or has_fallen_silent) and not taken.has(share.band)
    if is_free and not chosen.has(share.part) {
      chosen[share.part] = share.band
      taken.add(share.band)
    }
  }

  List.filled_by(part_count, part => chosen.get(part) else {
    @all.push(Band { first: hour })
    @all.size - 1
  })
}

fn Bands.add_hour(edit self, groups: Groups, edit last_band: List<Size?>) {
  hour = @by_hour.size
  parts = roll.parts(groups)
  shares = @shares(parts, last_band, hour)
  chosen = @choose_bands(parts.size, shares, hour)

  for part, collars in parts {
    edit band = @all[chosen[part]]
    band.sizes.grow_to(hour - band.first, 0)
    band.sizes.push(collars.size)
    for collar in collars { last_band[collar] = chosen[part] }
  }

  for share in shares {
    if not share.is_unbroken or chosen[share.part] == share.band { continue }
    @flows.push(Flow { hour, from: share.band, to: chosen[share.part], count: share.count })
    @all[share.band].has_merged = @all[share.band].end() == hour
  }

  @by_hour.push(List.filled_by(groups.size, collar => if groups[collar] is none {
    none
  } else {
    last_band[collar]
  }))
}

// A letter is used again once its band has ended, so that a few are enough.
fn Bands.give_letters(edit self) {
  var ends = List<Size>()
  for edit band in @all {
    if band.largest() == 1 { continue }
    letter = ends.find_where(end => end < band.first) else ends.size
    ends.grow_to(letter + 1, 0)
    ends[letter] = band.end()
    band.letter = letter
  }
}

pub fn Bands.new(hours: [Groups], collar_count: Size) -> Bands {
  var bands = Bands {}, last_band = List<Size?>()
  last_band.grow_to(collar_count, none)
  for groups in hours { bands.add_hour(groups, edit last_band) }
  bands.give_letters()
  bands
}
