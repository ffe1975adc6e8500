// Chooses a prop to place for the player, and the mark to put it on.
//
// It pairs props with marks in two rounds: first those that are *exactly on* one, and then those
// that are *close to* one. A prop or a mark is *free* until it's in a pair, and a prop that's in a
// pair is what README.md calls in place.
part stagehand_proofs

import ./judge
import ./prop { Prop }
import ./silhouette { sample_count, shades }
import ./solid { Solid }

// Positions in the lists of props and of marks.
pub data Placing { prop: Size, mark: Size }

// The positions that aren't in a pair. The props go from the one that help would come to last to
// the one that it would come to first, so that of twins that share a mark, the later one keeps it.
data Free { marks: List<Int>, props: List<Int> }

// Chooses the first prop from `selected` on that isn't in place, and the nearest free mark that
// fits it. If every prop is in place, it chooses the first that's only close to its mark, and that
// mark. If every prop is exactly on a mark, it returns none.
//
// Each prop has the solid of the mark at its own position, but twins, such as two ears, may have
// taken each other's marks.
pub fn choose(marks: [Prop], props: [Prop], selected: Size) -> Placing? {
  proved require props.size == marks.size and selected < props.size
  proved require every at in 0..props.size { props[at].solid == marks[at].solid }
  claim never panics
  claim terminates
  claim if result is some(placing) {
    placing.prop < props.size
      and placing.mark < marks.size
      and marks[placing.mark].solid == props[placing.prop].solid
      and has_no_exact_mark(props[placing.prop], marks, props)
      and has_no_exact_prop(marks[placing.mark], marks, props)
      and spares_close_props(marks, props, placing.prop, placing.mark)
  }

  claim if result is none { silhouette.cast_by(props) == silhouette.cast_by(marks) }

  after_exact = pair_exact_props(marks, props, selected)
  (free, first_close_pair) = pair_close_props(marks, props, after_exact)
  proof what_close_pairs_leave(marks, props, free)
  prop = free.props.last() else return first_close_pair
  Placing { prop, mark: nearest_mark(props[prop], marks, free.marks) }
}

// Pairs each prop with a mark that it's exactly on, and returns what's still free.
fn pair_exact_props(marks: [Prop], props: [Prop], selected: Size) -> Free {
  proved require props.size == marks.size and selected < props.size
  proved require every at in 0..props.size { props[at].solid == marks[at].solid }
  claim never panics
  claim terminates
  claim are_others_paired(marks, props, result) and have_same_solids(marks, props, result)
  claim every at in result.props { has_no_exact_mark(props[at], marks, props) }
  claim every mark in result.marks { has_no_exact_prop(marks[mark], marks, props) }
  claim if result.props.is_empty() { silhouette.cast_by(props) == silhouette.cast_by(marks) }

  var free = Free { marks: List.filled_by(marks.size, at => at), props: [] }
  spec in_order = props[selected..] + props[..selected]
  spec positions = range_list(selected, props.size) + range_list(0, selected)
  for offset in reverse 0..props.size {
    invariant free.marks.size == free.props.size + offset
    invariant are_left_by_exact_pairs(marks, props, free, in_order[offset..])
    invariant are_others_paired(marks, props, free.with_props(positions[..offset]))

    at = (selected + offset) % props.size
    prove props[at] == in_order[offset]
    prove positions[..offset + 1] == positions[..offset] + [at]
    match find_exact_mark(props[at], marks, free.marks) {
      some(taken) => {
        proof one_more_pair(marks, props, free.with_props(positions[..offset]), taken, at, [])
        _ = free.marks.remove(taken)
      }
      none => free.props.push(at)
    }
  }

  proof what_exact_pairs_leave(marks, props, free, selected)
  free
}

// Pairs each prop that's free `before` with a free mark that it's close to. Returns what's still
// free, and the new pair that help would come to first.
fn pair_close_props(marks: [Prop], props: [Prop], before: Free) -> (Free, Placing?) {
  proved require are_others_paired(marks, props, before) and have_same_solids(marks, props, before)
  claim never panics
  claim terminates
  claim are_others_paired(marks, props, result.0) and have_same_solids(marks, props, result.0)
  claim are_none_close(marks, props, result.0)
  claim every mark in result.0.marks { before.marks.has(mark) }
  claim every prop in result.0.props { before.props.has(prop) }
  claim result.1?.is_among(marks, props, before) else (result.0.props.size == before.props.size)

  var free = Free { marks: before.marks, props: [] }, pair: Placing? = none
  for done, at in before.props {
    invariant are_others_paired(marks, props, free.with_props(before.props[done..]))
    invariant have_same_solids(marks, props, free.with_props(before.props[done..]))
    invariant every mark in free.marks { before.marks.has(mark) }
    invariant pair?.is_among(marks, props, before) else (free.props.size == done)

    spec rest = before.props[done + 1..]
    match free.marks.find_where(mark => is_close_to_mark(props[at], marks[mark])) {
      some(taken) => {
        proof one_more_pair(marks, props, free, taken, at, rest)
        pair = Placing { prop: at, mark: free.marks.remove(taken) }
      }
      none => free.props.push(at)
    }
  }

  (free, pair)
}

// Returns the nearest of the free marks that have the prop's solid.
fn nearest_mark(prop: Prop, marks: [Prop], free_marks: [Int]) -> Size {
  proved require every mark in free_marks { 0 <= mark < marks.size }
  proved require any mark in free_marks { marks[mark].solid == prop.solid }
  claim free_marks.has(result) and marks[result].solid == prop.solid

  fitting = free_marks.filter(mark => marks[mark].solid == prop.solid)
  fitting.min_by(mark => distance(prop, marks[mark])) else panic("one of the free marks fits")
}

// Returns a position in `free_marks`.
fn find_exact_mark(prop: Prop, marks: [Prop], free_marks: [Int]) -> Size? {
  proved require every mark in free_marks { 0 <= mark < marks.size }

  free_marks.find_where(mark => is_exactly_on_mark(prop, marks[mark]))
}

// This goes by the shadow, since a ball may be turned any way, and a rod end for end.
fn is_exactly_on_mark(prop: Prop, mark: Prop) -> Bool {
  claim result == is_exactly_on(prop, mark)
  claim if result { is_close_to(prop, mark) }

  prop.solid == mark.solid and silhouette.cast_by([prop]) == silhouette.cast_by([mark])
}

fn is_close_to_mark(prop: Prop, mark: Prop) -> Bool {
  claim result == is_close_to(prop, mark)

  prop.solid == mark.solid
    and judge.are_near(silhouette.cast_by([prop]), silhouette.cast_by([mark]))
}

fn distance(a: Prop, b: Prop) -> Int {
  (a.pose.across - b.pose.across).abs() + (a.pose.up - b.pose.up).abs()
}

// The claims' own words.

spec fn shadow_of(prop: Prop) -> [Bool] {
  opaque

  range_list(0, sample_count).map(at => shades(prop, at))
}

// They have the same solid and cast the same shadow. Either may be a prop or a mark.
spec fn is_exactly_on(a: Prop, b: Prop) -> Bool {
  identical(a.solid, b.solid) and shadow_of(a) == shadow_of(b)
}

spec fn count_exactly_on(props: [Prop], spot: Prop) -> Int {
  props.count(it => is_exactly_on(it, spot))
}

// The prop is exactly on no mark, or is one too many on its mark.
pub spec fn has_no_exact_mark(prop: Prop, marks: [Prop], props: [Prop]) -> Bool {
  count_exactly_on(props, prop) > count_exactly_on(marks, prop)
}

// No prop is exactly on the mark. If a figure had two marks alike, they'd have room for two props.
pub spec fn has_no_exact_prop(mark: Prop, marks: [Prop], props: [Prop]) -> Bool {
  count_exactly_on(props, mark) < count_exactly_on(marks, mark)
}

// How many of the marks have no prop exactly on them.
pub spec fn count_without_exact_prop(marks: [Prop], props: [Prop]) -> Int {
  claim 0 <= result <= marks.size

  last = marks.last() else return 0
  count_without_exact_prop(marks[..marks.size - 1], props)
    + Int(has_no_exact_prop(last, marks, props))
}

spec fn is_close_to(prop: Prop, mark: Prop) -> Bool {
  opaque

  (shadow, wanted) = (silhouette.cast_by([prop]), silhouette.cast_by([mark]))
  prop.solid == mark.solid
    and judge.is_all_near(shadow, wanted)
    and judge.is_all_near(wanted, shadow)
}

spec fn has_to_itself(props: [Prop], at: Int, mark: Prop) -> Bool {
  every other in 0..props.size { is_close_to(props[other], mark) == (other == at) }
}

// While any prop is close to no mark, the one that's `moved` had no mark to itself, and no prop was
// close to the `target` mark and to no other.
pub spec fn spares_close_props(marks: [Prop], props: [Prop], moved: Int, target: Int) -> Bool {
  if any prop in props {
    every mark in marks { not is_close_to(prop, mark) }
  } {
    (every mark in marks { not has_to_itself(props, moved, mark) })
      and every prop in props { not is_close_only_to(prop, marks, target) }
  } else {
    true
  }
}

spec fn is_close_only_to(prop: Prop, marks: [Prop], at: Int) -> Bool {
  every other in 0..marks.size { is_close_to(prop, marks[other]) == (other == at) }
}
