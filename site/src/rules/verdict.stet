// How near the player came to the truth.
import ./inside { DrawnRow }
import ./moon { Feature, Moon }
import ./outline { Outline, Ring, is_inside }
import ./point { chart_radius }

pub const good_match = 88
pub const fine_match = 95

// The chart is compared in squares of this many meters.
const cell = 500

pub type Percent = Int where 0 <= it <= 100
pub data Call { key feature: Feature, was_called: Bool, is_there: Bool }
pub data Verdict { match_percent: Percent, calls: List<Call> }

pub fn Call.is_right(self) -> Bool { @was_called == @is_there }

pub fn judge(moon: Moon, drawn: [Ring], called: [Feature]) -> Verdict {
  claim result.match_percent == match_percent(moon.outline, drawn)

  // Each feature is judged once, and is right just when the player and the moon agree about it.
  claim result.calls.map(call => call.feature) == Feature.all
  claim every call in result.calls {
    call.is_right()
      == (called.has(call.feature) == any mark in moon.landmarks { mark.feature == call.feature })
  }

  // The player is told what they said and what's there, and not the other way round.
  claim every call in result.calls { call.was_called == called.has(call.feature) }

  Verdict {
    match_percent: match_percent(moon.outline, drawn),
    calls: Feature.all.map(feature => Call {
      feature,
      was_called: called.has(feature),
      is_there: moon.has(feature),
    }),
  }
}

// One star is for getting every call right, and two are for the outline.
pub fn Verdict.stars(self) -> Int {
  goals = [
    @calls.all(call => call.is_right()),
    @match_percent >= good_match,
    @match_percent >= fine_match,
  ]
  goals.count(is_met => is_met)
}

// The area that's in both shapes, out of the area that's in either. So drawing too much costs
// marks just as drawing too little does.
fn match_percent(truth: Outline, drawn: [Ring]) -> Percent {
  var in_both: Size = 0, in_one: Size = 0
  first = cell / 2 - chart_radius
  for y in first..chart_radius by cell {
    true_edges = truth.crossings(y)
    drawn_row = DrawnRow(drawn, y)
    for x in first..chart_radius by cell {
      is_rock = is_inside(true_edges, x)
      is_drawn = drawn_row.covers(x)
      if is_rock and is_drawn { in_both += 1 }
      if is_rock != is_drawn { in_one += 1 }
    }
  }

  if in_both == 0 { 0 } else { 100 * in_both / (in_both + in_one) }
}
