// What's inside a drawing. A place is inside a loop unless the loop's turns round it cancel out,
// and inside the drawing if it's inside any loop. A moon's outline never overlaps itself, so it has
// no need to count turns, but a drawing may.
import ./outline { Ring, crossings_up_to, is_inside, ring_crossings }
import ./point { Point }

// A drawing, along one line from west to east.
pub type DrawnRow { loops: List<DirectedCrossings> }

pub fn DrawnRow.new(drawn: [Ring], y: Int) -> DrawnRow {
  DrawnRow { loops: drawn.map(ring => directed_crossings(ring, y)) }
}

pub fn DrawnRow.covers(self, x: Int) -> Bool { @loops.any(edges => edges.turns_round(x) != 0) }

// One of these has a loop's northward crossings, and the other its southward ones. Turns cancel out
// whichever is which.
data DirectedCrossings { one_way: List<Int> = [], other_way: List<Int> = [] }

fn directed_crossings(ring: [Point], y: Int) -> DirectedCrossings {
  // A loop comes back south as often as it goes north, and no crossing is lost or moved.
  claim result.one_way.size == result.other_way.size
  claim is_permutation(result.one_way + result.other_way, crossings_up_to(ring, y, ring.size))

  // A loop can't cross the same way again until it has crossed back, so the two ways take turns.
  crossings = ring_crossings(ring, y)
  var found = DirectedCrossings {}
  for at, x in crossings {
    invariant found.one_way.size - found.other_way.size == at % 2
    invariant is_permutation(found.one_way + found.other_way, crossings[..at])

    if at % 2 == 0 { found.one_way.push(x) } else { found.other_way.push(x) }
  }

  found
}

// How many more times the loop goes round a place on the line in one direction than in the other.
fn DirectedCrossings.turns_round(self, x: Int) -> Int {
  @other_way.count(crossing => crossing < x) - @one_way.count(crossing => crossing < x)
}

// Wherever a loop doesn't overlap itself, counting its turns gives its plain inside.
pub proof fn turns_give_plain_inside(ring: Ring, place: Point) {
  spec turns = directed_crossings(ring, place.y).turns_round(place.x)
  claim if -1 <= turns <= 1 {
    DrawnRow([ring], place.y).covers(place.x) == is_inside(ring_crossings(ring, place.y), place.x)
  }
}
