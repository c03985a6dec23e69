import ./moon { Feature }
import ./shapes { at_km }

type Small = Int where 0 <= it <= 2

type Press =
  | drag(Small, Small)
  | point(Small)
  | tick(Feature, Bool)
  | watch
  | reveal_moon
  | undo
  | redo

fn move_for(press: Press, work: Fieldwork) -> Move {
  var sketch = copy work.sketch
  match press {
    :drag(telescope, place) => :move_telescope(telescope, 20 * place - 20)
    :point(place) => {
      sketch.add(at_km(9 * place, 9 * place * place))
      :redraw(sketch)
    }
    :tick(feature, is_there) => :call(feature, is_there)
    :watch => :watch
    :reveal_moon => :hand_in
    :undo | :redo => panic("these get their moves from the steps")
  }
}

// The model lists each version of the work since the latest night or the reveal, and has a place
// in that list.
test "Undo and Redo walk along the versions of the work" (presses: List<Press>) {
  var work = Fieldwork(8), steps = Steps()
  for _ in 0..each(0, 3, 4) { work.watch() }
  var versions: List<Fieldwork> = [work], at = 0
  for press in presses {
    if press is :undo | :redo {
      move = if press == :undo { steps.undo(work) } else { steps.redo(work) }
      if move is some(it) { work = work.after(it) }
      at = (at + (if press == :undo { -1 } else { 1 })).clamp(0, versions.size - 1)
    } else {
      before = replace(edit work, work.after(move_for(press, work)))
      steps.record(before, work)
      if work != before {
        versions.truncate(if press is :watch | :reveal_moon { 0 } else { at + 1 })
        versions.push(work)
        at = versions.size - 1
      }
    }

    expect work == versions[at]
    expect steps.can_undo() == (at > 0) and steps.can_redo() == (at < versions.size - 1)
  }
}
