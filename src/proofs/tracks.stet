// Lemmas and loop invariants for tracks.stet.
part of tracks

// Anything that fits in a drawing is shorter than this.
const longest = (largest_setting + 1) * ticks_per_pixel

spec fn exactly_rounded(length: Int) -> Int { (length + ticks_per_pixel / 2) / ticks_per_pixel }

spec fn total_floor(tracks: [Track]) -> Int { tracks.sum(track => track.floor) }

spec fn total_weight(tracks: [Track]) -> Int { tracks.sum(track => track.weight) }

spec fn total_fixed(tracks: [Track]) -> Int {
  tracks.sum(track => if track.weight == 0 { track.floor } else { 0 })
}

spec fn is_pool_of(tracks: [Track], pool: Pool, length: Int) -> Bool {
  pool.weight == total_weight(tracks)
    and pool.length + total_fixed(tracks) == length
    and 0 <= pool.length <= length <= longest
}

// The floors are the same, and no track has gained a weight.
spec fn follow_from(tracks: [Track], given: [Track]) -> Bool {
  tracks.size == given.size and every at, track in tracks {
    track.floor == given[at].floor and track.weight <= given[at].weight
  }
}

spec fn has_its_floor(track: Track, pool: Pool) -> Bool {
  track.weight == 0 or track.floor * pool.weight <= pool.length * track.weight
}

// The tracks so far have had their fixed lengths and their part of the pool, all but the carry.
spec fn is_edge_after(done: [Track], pool: Pool, edge: Int, carry: Int) -> Bool {
  shared = edge - total_fixed(done)
  if pool.weight == 0 { return shared == 0 and carry == 0 }
  0 <= carry < pool.weight and shared * pool.weight + carry == pool.length * total_weight(done)
}

proof fn parts_are_bounded(tracks: [Track], count: Int) {
  require 0 <= count <= tracks.size

  claim 0 <= total_fixed(tracks[..count]) <= total_fixed(tracks) <= total_floor(tracks)
  claim 0 <= total_weight(tracks[..count]) <= total_weight(tracks)
  claim total_weight(tracks) <= tracks.size * 100_000_000_000_000_000_000
  claim count == 0 or tracks[count - 1].weight <= total_weight(tracks[..count])
}

// A track can always be given its floor, and the last one with a weight never falls short.
proof fn pool_has_room(tracks: [Track], pool: Pool, length: Int, at: Int) {
  require is_pool_of(tracks, pool, length), total_floor(tracks) <= length, 0 <= at < tracks.size

  claim tracks[at].weight <= pool.weight
  claim if tracks[at].weight > 0 { tracks[at].floor <= pool.length }
}

proof fn edge_is_inside(tracks: [Track], count: Int, pool: Pool, edge: Int, carry: Int) {
  require 0 <= count <= tracks.size, pool.weight == total_weight(tracks), pool.length >= 0
  require is_edge_after(tracks[..count], pool, edge, carry)

  claim edge <= total_fixed(tracks) + pool.length
  claim if count == tracks.size and pool.weight > 0 { edge == total_fixed(tracks) + pool.length }

  parts_are_bounded(tracks, count)
}
