// Divides one axis of a drawing among its tracks.
import ./lengths { Ticks, Weight, fixed_length, rounded, ticks_per_pixel, too_long, weights_of }
import ./settings { Pixels, Settings }
import ./sizes { TrackSize }

// A track's two edges, in pixels from the start of its drawing.
pub data Extent { start: Pixels, end: Pixels } where start <= end

// `needs` is none if it's too large to count.
pub data NoRoom { needs: Int? }

// A track with no weight is just as long as its floor. So a fixed size is a floor with no share.
data Track { floor: Ticks, weight: Weight }

pub fn measure_tracks(
  sizes: [TrackSize],
  length: Pixels,
  gap: Pixels,
  settings: Settings,
) -> List<Extent> fails NoRoom {
  require sizes.size >= 1

  gaps = i128(sizes.size - 1) * gap
  room: Pixels = if gaps < length { length - Int(gaps) } else { 0 }
  var tracks = tracks_of(sizes, room, settings)
  least = least_length(tracks)
  needs = gaps + rounded(least)
  if needs > length { fail NoRoom { needs: Int.of(needs) } }

  // The floors may be up to half a pixel longer than the room, and still fit once they're rounded.
  pool = apply_floors(edit tracks, max(room * ticks_per_pixel, least))
  extents_of(tracks, pool, gap)
}

fn tracks_of(sizes: [TrackSize], room: Pixels, settings: Settings) -> List<Track> {
  weights = weights_of(sizes.map(share_of))
  List.filled_by(sizes.size, at => {
    Track { floor: floor_of(sizes[at], room, settings), weight: weights[at] }
  })
}

fn share_of(size: TrackSize) -> F64 {
  match size {
    :auto => 1.0
    :amount(share, :fr) | :minmax(_, _, share) => share
    :amount(_, _) => 0.0
  }
}

fn floor_of(size: TrackSize, room: Pixels, settings: Settings) -> Ticks {
  match size {
    :auto | :amount(_, :fr) => 0
    :amount(number, unit) | :minmax(number, unit, _) => fixed_length(number, unit, room, settings)
  }
}

fn least_length(tracks: [Track]) -> Ticks {
  var total: Ticks = 0
  for track in tracks { total = min(total + track.floor, too_long) }
  total
}

// The length that's left for the tracks that have a weight, and the sum of those weights.
data Pool { length: i128, weight: i128 }

// Takes away the weight of each track whose share falls short of its floor.
//
// The rounds are steps of Newton's method. Each one at least halves either the weight that's left
// or the shortfall, so there are never more than some dozens, however many tracks there are.
fn apply_floors(edit tracks: List<Track>, length: Ticks) -> Pool {
  var pool = Pool { length, weight: 0 }
  for track in tracks {
    if track.weight == 0 { pool.length -= track.floor } else { pool.weight += track.weight }
  }

  loop {
    weight_before = pool.weight
    for edit track in tracks {
      if track.weight > 0 and pool.length * track.weight / pool.weight < track.floor {
        pool = Pool { length: pool.length - track.floor, weight: pool.weight - track.weight }
        track.weight = 0
      }
    }

    if pool.weight == weight_before { return pool }
  }
}

fn extents_of(tracks: [Track], pool: Pool, gap: Pixels) -> List<Extent> {
  // What a division leaves over is carried to the next share, so they add up to the whole pool.
  var extents = List<Extent>(), edge: Ticks = 0, carry: i128 = 0
  for at, track in tracks {
    start = at * gap + Int(rounded(edge))
    if track.weight == 0 {
      edge += track.floor
    } else {
      due = pool.length * track.weight + carry
      edge += due / pool.weight
      carry = due % pool.weight
    }

    extents.push(Extent { start, end: at * gap + Int(rounded(edge)) })
  }

  extents
}
