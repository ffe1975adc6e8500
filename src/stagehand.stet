// Chooses a prop to place for the player, and the mark to put it on.
import ./prop { Prop }
import ./silhouette

// Positions in the lists of props and of marks.
pub data Placing { prop: Size, mark: Size }

// Chooses the first prop from `selected` on that isn't on a mark yet, and a free mark for it.
// Returns none if every prop is on one. Each prop has the solid of the mark at its own position,
// but twins, such as two ears, may have taken each other's marks.
pub fn choose(marks: [Prop], props: [Prop], selected: Size) -> Placing? {
  claim if result is some(placing) { placing.prop < props.size and placing.mark < marks.size }

  var free_marks = List.filled_by(marks.size, at => at), astray = List<Size>()

  // The selected prop comes last here, so it's the one to move if it shares a mark with its twin.
  for offset in reverse 0..props.size {
    at = (selected + offset) % props.size
    match free_marks.find_where(mark => is_on_mark(props[at], marks[mark])) {
      some(taken) => _ = free_marks.remove(taken)
      none => astray.push(at)
    }
  }

  prop = try astray.last()
  fitting = free_marks.filter(mark => marks[mark].solid == props[prop].solid)
  nearest = fitting.min_by(mark => distance(props[prop], marks[mark]))
  Placing { prop, mark: nearest else panic("each prop that's astray has left a mark free") }
}

// This goes by the shadow, since a ball may be turned any way, and a rod end for end.
fn is_on_mark(prop: Prop, mark: Prop) -> Bool {
  prop.solid == mark.solid and silhouette.cast_by([prop]) == silhouette.cast_by([mark])
}

fn distance(a: Prop, b: Prop) -> Int {
  (a.pose.across - b.pose.across).abs() + (a.pose.up - b.pose.up).abs()
}
