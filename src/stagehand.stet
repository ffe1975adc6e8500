// Chooses a prop to place for the player, and the mark to put it on.
part stagehand_proofs

import ./judge
import ./prop { Prop }
import ./silhouette { sample_count, shades }
import ./solid { Solid }

// Positions in the lists of props and of marks.
pub data Placing { prop: Size, mark: Size }

// Chooses the first prop from `selected` on that isn't in place, and a free mark for it. Returns
// none if every prop is exactly on a mark. Each prop has the solid of the mark at its own position,
// but twins, such as two ears, may have taken each other's marks.
pub fn choose(marks: [Prop], props: [Prop], selected: Size) -> Placing? {
  proved require props.size == marks.size and selected < props.size
  proved require every at in 0..props.size { props[at].solid == marks[at].solid }
  claim never panics
  claim terminates
  claim if result is some(placing) {
    placing.prop < props.size
      and placing.mark < marks.size
      and marks[placing.mark].solid == props[placing.prop].solid
      and is_astray(props[placing.prop], marks, props)
      and is_free(marks[placing.mark], marks, props)
  }

  claim if result is none { silhouette.cast_by(props) == silhouette.cast_by(marks) }

  var free_marks = List.filled_by(marks.size, at => at), astray = List<Size>()
  spec in_order = props[selected..] + props[..selected]

  // Props that are exactly on marks take them first. This goes backward, so that of twins that
  // share a mark, the one that help would come to last keeps it.
  for offset in reverse 0..props.size {
    invariant free_marks.size == astray.size + offset
    invariant are_left_over(marks, free_marks, props, astray, in_order[offset..])

    at = (selected + offset) % props.size
    prove props[at] == in_order[offset]
    match free_marks.find_where(mark => is_on_mark(props[at], marks[mark])) {
      some(taken) => _ = free_marks.remove(taken)
      none => astray.push(at)
    }
  }

  proof what_is_left_over(marks, free_marks, props, astray, selected)
  choose_among(marks, free_marks, props, astray)
}

// Chooses among the props that are `astray`, which help comes to from last to first. Each that's
// close to one of the `unfilled` marks is in place, unless a twin has taken that mark before it.
fn choose_among(marks: [Prop], unfilled: [Int], props: [Prop], astray: [Size]) -> Placing? {
  var free_marks = copy unfilled, out_of_place = List<Size>(), nudge: Placing? = none
  for at in astray {
    match free_marks.find_where(mark => is_close_to_mark(props[at], marks[mark])) {
      some(taken) => nudge = Placing { prop: at, mark: free_marks.remove(taken) }
      none => out_of_place.push(at)
    }
  }

  // Props that are all in place may still not win, so then one goes exactly onto its own mark.
  prop = out_of_place.last() else return nudge
  fitting = free_marks.filter(mark => marks[mark].solid == props[prop].solid)
  prove any mark in free_marks { marks[mark].solid == props[prop].solid }
  prove fitting.size > 0
  nearest = fitting.min_by(mark => distance(props[prop], marks[mark]))
  Placing { prop, mark: nearest else panic("each prop that's out of place has left a mark free") }
}

// This goes by the shadow, since a ball may be turned any way, and a rod end for end.
fn is_on_mark(prop: Prop, mark: Prop) -> Bool {
  claim result == is_like(prop, mark)

  prop.solid == mark.solid and silhouette.cast_by([prop]) == silhouette.cast_by([mark])
}

fn is_close_to_mark(prop: Prop, mark: Prop) -> Bool {
  prop.solid == mark.solid
    and judge.are_near(silhouette.cast_by([prop]), silhouette.cast_by([mark]))
}

fn distance(a: Prop, b: Prop) -> Int {
  (a.pose.across - b.pose.across).abs() + (a.pose.up - b.pose.up).abs()
}

// The claims' own words.

spec fn shadow_of(prop: Prop) -> [Bool] {
  opaque

  range_list(0, sample_count).map(at => shades(prop, at))
}

// A prop is on a mark if it's like it.
spec fn is_like(a: Prop, b: Prop) -> Bool {
  identical(a.solid, b.solid) and shadow_of(a) == shadow_of(b)
}

spec fn count_like(props: [Prop], like: Prop) -> Int { props.count(it => is_like(it, like)) }

// The prop is on no mark, or is one too many on its mark.
pub spec fn is_astray(prop: Prop, marks: [Prop], props: [Prop]) -> Bool {
  count_like(props, prop) > count_like(marks, prop)
}

// No prop is on the mark. If a figure had two marks alike, they'd have room for two props.
pub spec fn is_free(mark: Prop, marks: [Prop], props: [Prop]) -> Bool {
  count_like(props, mark) < count_like(marks, mark)
}

// How many of the marks have no prop on them.
pub spec fn count_free(marks: [Prop], props: [Prop]) -> Int {
  claim 0 <= result <= marks.size

  last = marks.last() else return 0
  count_free(marks[..marks.size - 1], props) + Int(is_free(last, marks, props))
}
