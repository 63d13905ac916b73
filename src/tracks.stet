// Divides one axis of a drawing among its tracks.
part proofs/tracks

import ./lengths { Ticks, Weight, fixed_length, rounded, ticks_per_pixel, too_long, weights_of }
import ./settings { Pixels, Settings, largest_setting }
import ./sizes { TrackSize }

// A track's two edges, in pixels from the start of its drawing.
pub data Extent { start: Pixels, end: Pixels } where start <= end

// `needs` is none if it's too large to count.
pub data NoRoom { needs: Int? }

// A track with no weight is just as long as its floor. So a fixed size is a floor with no share.
data Track { floor: Ticks, weight: Weight }

pub fn measure_tracks(
  sizes: [TrackSize],
  length: Pixels,
  gap: Pixels,
  settings: Settings,
) -> List<Extent> fails NoRoom {
  require sizes.size >= 1
  proved require every size in sizes { size.can_be_written() }

  claim if succeeds { divides(result, sizes, length, gap, settings) }

  // It's refused just if the gaps, the fixed sizes and the floors, once rounded, are too long.
  spec all_gaps = (sizes.size - 1) * gap
  spec needed =
    all_gaps + exactly_rounded(total_floor(tracks_of(sizes, max(length - all_gaps, 0), settings)))

  claim fails == (needed > length)
  claim if fails error {
    if error.needs is some(needs) { needs == needed } else { needed > Int.max_value() }
  }

  gaps = i128(sizes.size - 1) * gap
  room: Pixels = if gaps < length { length - Int(gaps) } else { 0 }
  var tracks = tracks_of(sizes, room, settings)
  least = least_length(tracks)
  needs = gaps + rounded(least)
  if needs > length { fail NoRoom { needs: Int.of(needs) } }

  // The floors may be up to half a pixel longer than the room, and still fit once they're rounded.
  pool = apply_floors(edit tracks, max(room * ticks_per_pixel, least))
  extents_of(tracks, pool, gap)
}

fn tracks_of(sizes: [TrackSize], room: Pixels, settings: Settings) -> List<Track> {
  proved require every size in sizes { size.can_be_written() }

  claim result.size == sizes.size
  claim every at, size in sizes {
    result[at].floor == floor_of(size, room, settings)
      and (share_of(size) != 0.0 or result[at].weight == 0)
  }

  claim if sizes.any(size => share_of(size) > 0.0) { total_weight(result) > 0 }

  weights = weights_of(sizes.map(share_of))
  List.filled_by(sizes.size, at => {
    Track { floor: floor_of(sizes[at], room, settings), weight: weights[at] }
  })
}

fn share_of(size: TrackSize) -> F64 {
  match size {
    :auto => 1.0
    :amount(share, :fr) | :minmax(_, _, share) => share
    :amount(_, _) => 0.0
  }
}

fn floor_of(size: TrackSize, room: Pixels, settings: Settings) -> Ticks {
  require size is not :minmax(_, :fr, _)

  match size {
    :auto | :amount(_, :fr) => 0
    :amount(number, unit) | :minmax(number, unit, _) => fixed_length(number, unit, room, settings)
  }
}

fn least_length(tracks: [Track]) -> Ticks {
  claim result == min(total_floor(tracks), too_long)

  var total: Ticks = 0
  for track in tracks { total = min(total + track.floor, too_long) }

  total
}

// The length that's left for the tracks that have a weight, and the sum of those weights.
data Pool { length: i128, weight: i128 }

// Takes away the weight of each track whose share falls short of its floor.
//
// The rounds are steps of Newton's method. Each one at least halves either the weight that's left
// or the shortfall, so there are never more than some dozens, however many tracks there are.
fn apply_floors(edit tracks: List<Track>, length: Ticks) -> Pool {
  proved require total_floor(tracks) <= length <= longest

  claim is_pool_of(tracks, result, length) and follow_from(tracks, old tracks)
  claim every track in tracks { has_its_floor(track, result) }
  claim if total_weight(old tracks) > 0 { result.weight > 0 }

  var pool = pool_of(tracks, length)
  loop {
    invariant is_pool_of(tracks, pool, length) and follow_from(tracks, old tracks)
    invariant total_weight(old tracks) == 0 or pool.weight > 0
    decreases pool.weight

    before = pool
    for at in 0..tracks.size {
      invariant is_pool_of(tracks, pool, length) and follow_from(tracks, old tracks)
      invariant total_floor(tracks) <= length
      invariant total_weight(old tracks) == 0 or pool.weight > 0
      invariant pool.weight <= before.weight
      invariant pool.weight < before.weight
        or every done in 0..at { has_its_floor(tracks[done], pool) }

      track = tracks[at]
      proof pool_has_room(tracks, pool, length, at)
      if track.weight > 0 and pool.length * track.weight / pool.weight < track.floor {
        pool = Pool { length: pool.length - track.floor, weight: pool.weight - track.weight }
        tracks[at] = Track { ..track, weight: 0 }
      }
    }

    if pool.weight == before.weight { return pool }
  }
}

fn pool_of(tracks: [Track], length: Ticks) -> Pool {
  proved require total_floor(tracks) <= length <= longest

  claim is_pool_of(tracks, result, length)

  var pool = Pool { length, weight: 0 }
  for at, track in tracks {
    invariant pool.length + total_fixed(tracks[..at]) == length
    invariant pool.weight == total_weight(tracks[..at])

    proof parts_are_bounded(tracks, at + 1)
    if track.weight == 0 { pool.length -= track.floor } else { pool.weight += track.weight }
  }

  pool
}

fn extents_of(tracks: [Track], pool: Pool, gap: Pixels) -> List<Extent> {
  spec total = total_fixed(tracks) + pool.length
  spec gaps = (tracks.size - 1) * gap

  proved require tracks.size >= 1 and is_pool_of(tracks, pool, total)
  proved require gaps + exactly_rounded(total) <= largest_setting
  proved require every track in tracks { has_its_floor(track, pool) }

  claim result.size == tracks.size and are_in_line(result, gap)
  claim every extent in result { extent.end <= gaps + exactly_rounded(total) }
  claim if pool.weight > 0 { result[result.size - 1].end == gaps + exactly_rounded(total) }
  claim every at, track in tracks { is_long_enough(result[at], track.floor, track.weight == 0) }

  // What a division leaves over is carried to the next share, so they add up to the whole pool.
  var extents = List<Extent>(), edge: Ticks = 0, carry: i128 = 0
  for at, track in tracks {
    invariant extents.size == at and are_in_line(extents, gap)
    invariant is_edge_after(tracks[..at], pool, edge, carry) and edge <= total
    invariant if at == 0 {
      edge == 0
    } else {
      extents[at - 1].end == (at - 1) * gap + exactly_rounded(edge)
    }

    invariant every extent in extents { extent.end <= (at - 1) * gap + exactly_rounded(edge) }
    invariant every done in 0..at {
      is_long_enough(extents[done], tracks[done].floor, tracks[done].weight == 0)
    }

    proof parts_are_bounded(tracks, at + 1)
    prove 0 <= at * gap <= gaps
    start = at * gap + Int(rounded(edge))
    spec from = edge
    if track.weight == 0 {
      edge += track.floor
    } else {
      due = pool.length * track.weight + carry
      prove due / pool.weight <= pool.length
      edge += due / pool.weight
      carry = due % pool.weight
    }

    prove edge - from >= track.floor
    prove is_edge_after(tracks[..at + 1], pool, edge, carry)
    proof edge_is_inside(tracks, at + 1, pool, edge, carry)
    extents.push(Extent { start, end: at * gap + Int(rounded(edge)) })
  }

  proof edge_is_inside(tracks, tracks.size, pool, edge, carry)
  extents
}

// The claims are written in these terms.

// The extents divide a length among tracks of these sizes.
pub spec fn divides(
  extents: [Extent],
  sizes: [TrackSize],
  length: Pixels,
  gap: Pixels,
  settings: Settings,
) -> Bool {
  extents.size == sizes.size >= 1
    and are_in_line(extents, gap)
    and (every extent in extents { extent.end <= length })
    and (if sizes.any(size => share_of(size) > 0.0) { extents[extents.size - 1].end == length })
    and every at, size in sizes {
      room = max(length - (sizes.size - 1) * gap, 0)
      size.can_be_written()
        and if floor_of(size, room, settings) returns floor {
          is_long_enough(extents[at], floor, share_of(size) == 0.0)
        }
    }
}

// The first starts at 0, and neighbors are exactly one gap apart.
pub spec fn are_in_line(extents: [Extent], gap: Int) -> Bool {
  (extents.size == 0 or extents[0].start == 0)
    and (every at in 1..extents.size { extents[at].start == extents[at - 1].end + gap })
    and every later in 0..extents.size {
      every earlier in 0..later { extents[earlier].end + gap <= extents[later].start }
    }
}

// It's less than a pixel short of its floor, and if it's fixed, less than a pixel over. So a floor
// of whole pixels gets at least that many, and a fixed size exactly that many.
spec fn is_long_enough(extent: Extent, floor: Int, is_fixed: Bool) -> Bool {
  over = (extent.end - extent.start) * ticks_per_pixel - floor
  over > -ticks_per_pixel and if is_fixed { over < ticks_per_pixel }
}
