// Moves the ends of a pavement's dark patches just enough for each to be seen by itself.
import ../rules/street { Length }
import ../rules/survey { Patch }

// Distances here are in hundredths of a pixel, along the shortest plan that's ever drawn.
const pixel = 100
const shortest_plan = 280 * pixel
const least_patch = 6 * pixel
const least_gap = 2 * pixel

// How many pixels further along the street to draw a patch's start and its end.
pub data Nudge { from: F64, to: F64 }

// A longer plan only adds to each patch and gap, so the same nudges serve at any size, and on
// paper.
pub fn nudges(patches: [Patch], length: Length) -> List<Nudge> {
  ends = patches.flat_map(it => [it.from, it.to]).map(metre => metre * shortest_plan / length)
  drawn = spread(ends)
  List.filled_by(patches.size, i => Nudge {
    from: F64(drawn[2 * i] - ends[2 * i]) / F64(pixel),
    to: F64(drawn[2 * i + 1] - ends[2 * i + 1]) / F64(pixel),
  })
}

// `ends` has each patch's start and then its end, in order. Those that are too close move apart,
// equally in both directions unless the plan's edge is in the way.
fn spread(ends: [Int]) -> List<Int> {
  claim result.size == ends.size

  // Every patch can be seen, and none runs into the next.
  claim every i in 1..result.size {
    result[i] - result[i - 1] >= if i % 2 == 1 { 600 } else { 200 }
  }

  // There's room for 35 patches, and 30 lamps leave about 31 at most.
  claim if ends.size <= 2 * 35 {
    every end in result { 0 <= end <= shortest_plan }
  }

  // Once the room that's needed is taken out, the ends only have to be kept in order.
  spare = List.filled_by(ends.size, i => ends[i] - room_before(i))
  all_spare = shortest_plan - room_before(ends.size - 1)
  List.filled_by(ends.size, i => {
    (some(pushed_on), some(pushed_back)) =
      (spare[..i + 1].max(), spare[i..].min()) else panic("both hold this end")

    min(max((pushed_on + pushed_back) / 2, 0), all_spare) + room_before(i)
  })
}

// What the patches and gaps before an end take up, at their smallest.
fn room_before(end: Int) -> Int { (end + 1) / 2 * least_patch + end / 2 * least_gap }
