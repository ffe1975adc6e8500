// Chooses a prop to place for the player, and the mark to put it on.
part stagehand_proofs

import ./judge
import ./prop { Prop }
import ./silhouette { sample_count, shades }
import ./solid { Solid }

// Positions in the lists of props and of marks.
pub data Placing { prop: Size, mark: Size }

// Chooses the first prop from `selected` on that isn't in place, and a free mark for it. Returns
// none if every prop is exactly on a mark. Each prop has the solid of the mark at its own position,
// but twins, such as two ears, may have taken each other's marks.
pub fn choose(marks: [Prop], props: [Prop], selected: Size) -> Placing? {
  proved require props.size == marks.size and selected < props.size
  proved require every at in 0..props.size { props[at].solid == marks[at].solid }
  claim never panics
  claim terminates
  claim if result is some(placing) {
    placing.prop < props.size
      and placing.mark < marks.size
      and marks[placing.mark].solid == props[placing.prop].solid
      and is_astray(props[placing.prop], marks, props)
      and is_unfilled(marks[placing.mark], marks, props)
      and spares_close_props(marks, props, placing.prop, placing.mark)
  }

  claim if result is none { silhouette.cast_by(props) == silhouette.cast_by(marks) }

  var free_marks = List.filled_by(marks.size, at => at), astray = List<Size>()
  spec in_order = props[selected..] + props[..selected]
  spec positions = range_list(selected, props.size) + range_list(0, selected)

  // Props that are exactly on marks take them first. This goes backward, so that of twins that
  // share a mark, the one that help would come to last keeps it.
  for offset in reverse 0..props.size {
    invariant free_marks.size == astray.size + offset
    invariant are_left_over(marks, free_marks, props, astray, in_order[offset..])
    invariant are_others_paired(marks, free_marks, props, astray + positions[..offset])

    at = (selected + offset) % props.size
    prove props[at] == in_order[offset]
    prove positions[..offset + 1] == positions[..offset] + [at]
    match find_exact_mark(props[at], marks, free_marks) {
      some(taken) => {
        proof one_more_pair(marks, free_marks, taken, props, astray + positions[..offset], at, [])
        _ = free_marks.remove(taken)
      }
      none => astray.push(at)
    }
  }

  proof what_is_left_over(marks, free_marks, props, astray, selected)
  choose_among(marks, free_marks, props, astray)
}

// Chooses among the props that are `astray`, which help comes to from last to first. Each that's
// close to one of the `unfilled` marks is in place, unless a twin has taken that mark before it.
fn choose_among(marks: [Prop], unfilled: [Int], props: [Prop], astray: [Size]) -> Placing? {
  proved require are_others_paired(marks, unfilled, props, astray)
  proved require have_same_solids(marks, unfilled, props, astray)
  claim never panics
  claim terminates
  claim (result is none) == astray.is_empty()
  claim if result is some(placing) {
    placing.is_among(marks, unfilled, props, astray)
      and spares_close_props(marks, props, placing.prop, placing.mark)
  }

  var free_marks = copy unfilled, out_of_place = List<Size>(), nudge: Placing? = none
  for done, at in astray {
    invariant are_others_paired(marks, free_marks, props, out_of_place + astray[done..])
    invariant have_same_solids(marks, free_marks, props, out_of_place + astray[done..])
    invariant are_none_close(marks, free_marks, props, out_of_place)
    invariant every mark in free_marks { unfilled.has(mark) }
    invariant every prop in out_of_place { astray.has(prop) }
    invariant nudge?.is_among(marks, unfilled, props, astray) else (out_of_place.size == done)

    spec rest = astray[done + 1..]
    prove out_of_place + astray[done..] == out_of_place + [at] + rest
    match free_marks.find_where(mark => is_close_to_mark(props[at], marks[mark])) {
      some(taken) => {
        proof one_more_pair(marks, free_marks, taken, props, out_of_place, at, rest)
        nudge = Placing { prop: at, mark: free_marks.remove(taken) }
      }
      none => out_of_place.push(at)
    }
  }

  // Props that are all in place may still not win, so then one goes exactly onto its own mark.
  proof what_is_out_of_place(marks, free_marks, props, out_of_place)
  prop = out_of_place.last() else return nudge
  fitting = free_marks.filter(mark => marks[mark].solid == props[prop].solid)
  prove any mark in free_marks { marks[mark].solid == props[prop].solid }
  prove fitting.size > 0
  nearest = fitting.min_by(mark => distance(props[prop], marks[mark]))
  Placing { prop, mark: nearest else panic("each prop that's out of place has left a mark free") }
}

// Returns a position in `free`.
fn find_exact_mark(prop: Prop, marks: [Prop], free: [Int]) -> Size? {
  proved require every mark in free { 0 <= mark < marks.size }

  free.find_where(mark => is_on_mark(prop, marks[mark]))
}

// This goes by the shadow, since a ball may be turned any way, and a rod end for end.
fn is_on_mark(prop: Prop, mark: Prop) -> Bool {
  claim result == is_like(prop, mark)
  claim if result { is_close(prop, mark) }

  prop.solid == mark.solid and silhouette.cast_by([prop]) == silhouette.cast_by([mark])
}

fn is_close_to_mark(prop: Prop, mark: Prop) -> Bool {
  claim result == is_close(prop, mark)

  prop.solid == mark.solid
    and judge.are_near(silhouette.cast_by([prop]), silhouette.cast_by([mark]))
}

fn distance(a: Prop, b: Prop) -> Int {
  (a.pose.across - b.pose.across).abs() + (a.pose.up - b.pose.up).abs()
}

// The claims' own words.

spec fn shadow_of(prop: Prop) -> [Bool] {
  opaque

  range_list(0, sample_count).map(at => shades(prop, at))
}

// A prop is exactly on a mark if it's like it.
spec fn is_like(a: Prop, b: Prop) -> Bool {
  identical(a.solid, b.solid) and shadow_of(a) == shadow_of(b)
}

spec fn count_like(props: [Prop], like: Prop) -> Int { props.count(it => is_like(it, like)) }

// The prop is exactly on no mark, or is one too many on its mark.
pub spec fn is_astray(prop: Prop, marks: [Prop], props: [Prop]) -> Bool {
  count_like(props, prop) > count_like(marks, prop)
}

// No prop is exactly on the mark. If a figure had two marks alike, they'd have room for two props.
pub spec fn is_unfilled(mark: Prop, marks: [Prop], props: [Prop]) -> Bool {
  count_like(props, mark) < count_like(marks, mark)
}

// How many of the marks have no prop exactly on them.
pub spec fn count_unfilled(marks: [Prop], props: [Prop]) -> Int {
  claim 0 <= result <= marks.size

  last = marks.last() else return 0
  count_unfilled(marks[..marks.size - 1], props) + Int(is_unfilled(last, marks, props))
}

spec fn is_close(prop: Prop, mark: Prop) -> Bool {
  opaque

  (shadow, wanted) = (silhouette.cast_by([prop]), silhouette.cast_by([mark]))
  prop.solid == mark.solid
    and judge.is_all_near(shadow, wanted)
    and judge.is_all_near(wanted, shadow)
}

spec fn has_to_itself(props: [Prop], at: Int, mark: Prop) -> Bool {
  every other in 0..props.size { is_close(props[other], mark) == (other == at) }
}

// While any prop is close to no mark, the one that's `moved` had no mark to itself, and no prop was
// close to the `target` mark and to no other.
pub spec fn spares_close_props(marks: [Prop], props: [Prop], moved: Int, target: Int) -> Bool {
  if any prop in props {
    every mark in marks { not is_close(prop, mark) }
  } {
    (every mark in marks { not has_to_itself(props, moved, mark) })
      and every prop in props { not is_close_only_to(prop, marks, target) }
  } else {
    true
  }
}

spec fn is_close_only_to(prop: Prop, marks: [Prop], at: Int) -> Bool {
  every other in 0..marks.size { is_close(prop, marks[other]) == (other == at) }
}
