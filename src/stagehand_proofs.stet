// The counting that the stagehand's claims rest on. None of this is built into the program.
part of stagehand

// The props that have been `seen` pair off with marks that they're exactly on. The rest of them and
// of the marks are free, and no more exact pairs could be made.
spec fn are_left_by_exact_pairs(marks: [Prop], props: [Prop], free: Free, seen: [Prop]) -> Bool {
  (every mark in free.marks { 0 <= mark < marks.size })
    and (every at in free.props { 0 <= at < props.size })
    and (every at in free.props {
      every mark in free.marks { not is_exactly_on(props[at], marks[mark]) }
    })
    and (every spot: Prop {
      count_exactly_on(marks, spot) - count_exactly_on_at(marks, free.marks, spot)
        == count_exactly_on(seen, spot) - count_exactly_on_at(props, free.props, spot)
    })
    and every solid: Solid {
      count_solid(marks, solid) - count_solid_at(marks, free.marks, solid)
        == count_solid(seen, solid) - count_solid_at(props, free.props, solid)
    }
}

// What that means once all the props have been seen, beginning with `first`.
proof fn what_exact_pairs_leave(marks: [Prop], props: [Prop], free: Free, first: Size) {
  require props.size == marks.size and first < props.size and free.marks.size == free.props.size
  require every at in 0..props.size { props[at].solid == marks[at].solid }
  require are_left_by_exact_pairs(marks, props, free, props[first..] + props[..first])
  claim if free.props.is_empty() {
    every at in 0..sample_count {
      props.any(it => shades(it, at)) == marks.any(it => shades(it, at))
    }
  }

  claim every at in free.props { has_no_exact_mark(props[at], marks, props) }
  claim have_same_solids(marks, props, free)
  claim every mark in free.marks { has_no_exact_prop(marks[mark], marks, props) }

  prove every spot: Prop {
    count_exactly_on(props[first..] + props[..first], spot) == count_exactly_on(props, spot)
  }

  if free.props.is_empty() { exact_pairs_cast_one_shadow(marks, props) }
  prove every at in free.props { has_no_exact_mark(props[at], marks, props) } by {
    prove count_exactly_on_at(marks, free.marks, props[at]) == 0
  }

  prove every solid: Solid {
    count_solid_at(marks, free.marks, solid) == count_solid_at(props, free.props, solid)
  } by {
    rotating_keeps_counts(props, first, Prop { ..props[first], solid })
    same_solids(marks, props, solid)
  }

  prove every mark in free.marks { has_no_exact_prop(marks[mark], marks, props) } by {
    prove count_exactly_on_at(props, free.props, marks[mark]) == 0
  }
}

spec fn count_exactly_on_at(props: [Prop], positions: [Int], spot: Prop) -> Int {
  positions.count(at => props.get(at) is some(it) and is_exactly_on(it, spot))
}

spec fn count_solid(props: [Prop], solid: Solid) -> Int { props.count(it => it.solid == solid) }

spec fn count_solid_at(props: [Prop], positions: [Int], solid: Solid) -> Int {
  positions.count(at => props.get(at) is some(it) and it.solid == solid)
}

proof fn rotating_keeps_counts(props: [Prop], first: Size, spot: Prop) {
  require first <= props.size
  claim count_exactly_on(props[first..] + props[..first], spot) == count_exactly_on(props, spot)
  claim count_solid(props[first..] + props[..first], spot.solid) == count_solid(props, spot.solid)
}

proof fn same_solids(marks: [Prop], props: [Prop], solid: Solid) {
  require props.size == marks.size
  require every at in 0..props.size { props[at].solid == marks[at].solid }
  claim count_solid(props, solid) == count_solid(marks, solid)
}

proof fn exact_pairs_cast_one_shadow(marks: [Prop], props: [Prop]) {
  require every spot: Prop {
    count_exactly_on(props, spot) == count_exactly_on(marks, spot)
  }

  claim every at in 0..sample_count {
    props.any(it => shades(it, at)) == marks.any(it => shades(it, at))
  }

  prove every at in 0..sample_count {
    props.any(it => shades(it, at)) == marks.any(it => shades(it, at))
  } by {
    shades_too(marks, props, at)
    shades_too(props, marks, at)
  }
}

proof fn shades_too(these: [Prop], those: [Prop], at: Int) {
  require 0 <= at < sample_count
  require every spot: Prop {
    count_exactly_on(these, spot) == count_exactly_on(those, spot)
  }

  claim if these.any(it => shades(it, at)) { those.any(it => shades(it, at)) }

  if these.first_where(it => shades(it, at)) is some(prop) {
    prove count_exactly_on(these, prop) > 0
    if those.first_where(it => is_exactly_on(it, prop)) is some(twin) {
      prove shadow_of(twin)[at] == shades(twin, at) and shadow_of(prop)[at] == shades(prop, at)
    }
  }
}

// Moving a prop that has no exact mark onto a mark that has no exact prop leaves one fewer such
// mark. It's stated for any mark, as the induction needs that.
pub proof fn placing_makes_an_exact_pair(marks: [Prop], props: [Prop], at: Size, mark: Prop) {
  require at < props.size
    and has_no_exact_mark(props[at], marks, props)
    and not is_exactly_on(props[at], mark)
  claim count_without_exact_prop(marks, props.with_item_at(at, mark))
    == count_without_exact_prop(marks, props) - Int(has_no_exact_prop(mark, marks, props))

  if marks.last() is some(last) {
    others = marks[..marks.size - 1]
    prove count_exactly_on(marks, mark)
      == count_exactly_on(others, mark) + Int(is_exactly_on(last, mark))
    placing_makes_an_exact_pair(others, props, at, mark)
    exact_pairs_count_alike(marks, last, mark)
  }
}

proof fn exact_pairs_count_alike(props: [Prop], a: Prop, b: Prop) {
  claim if is_exactly_on(a, b) { count_exactly_on(props, a) == count_exactly_on(props, b) }
}

// Each mark that isn't free has a prop close to it that isn't free, and the other way round.
spec fn are_others_paired(marks: [Prop], props: [Prop], free: Free) -> Bool {
  (every mark in free.marks { 0 <= mark < marks.size })
    and (every at in free.props { 0 <= at < props.size })
    and (every mark in 0..marks.size {
      free.marks.count_of(mark) == 1
        or (free.marks.count_of(mark) == 0 and any at in 0..props.size {
          free.props.count_of(at) == 0 and is_close_to(props[at], marks[mark])
        })
    })
    and every at in 0..props.size {
      free.props.count_of(at) == 1
        or (free.props.count_of(at) == 0 and any mark in 0..marks.size {
          free.marks.count_of(mark) == 0 and is_close_to(props[at], marks[mark])
        })
    }
}

spec fn have_same_solids(marks: [Prop], props: [Prop], free: Free) -> Bool {
  every solid: Solid {
    count_solid_at(marks, free.marks, solid) == count_solid_at(props, free.props, solid)
  }
}

spec fn are_none_close(marks: [Prop], props: [Prop], free: Free) -> Bool {
  every at in free.props {
    every mark in free.marks { not is_close_to(props[at], marks[mark]) }
  }
}

spec fn Placing.is_among(self, marks: [Prop], props: [Prop], free: Free) -> Bool {
  free.props.has(@prop) and free.marks.has(@mark) and marks[@mark].solid == props[@prop].solid
}

// Partway through a round, the props that it has yet to come to are free as well.
spec fn Free.with_props(self, more: [Int]) -> Free { Free { marks: @marks, props: @props + more } }

// The next `prop` takes the free mark at `taken`, and the `rest` have yet to be looked at.
proof fn one_more_pair(
  marks: [Prop],
  props: [Prop],
  free: Free,
  taken: Size,
  prop: Size,
  rest: [Int],
) {
  spec before = free.with_props([prop] + rest)
  spec after = Free { marks: free.marks.without(taken), props: free.props + rest }

  require are_others_paired(marks, props, before)
  require taken < free.marks.size and prop < props.size
  require is_close_to(props[prop], marks[free.marks[taken]])

  claim are_others_paired(marks, props, after)
  claim if have_same_solids(marks, props, before) { have_same_solids(marks, props, after) }

  prove every at in 0..props.size {
    before.props.count_of(at) == after.props.count_of(at) + Int(at == prop)
  }

  prove every mark in 0..marks.size {
    free.marks.count_of(mark) == after.marks.count_of(mark) + Int(mark == free.marks[taken])
  }

  prove after.props.count_of(prop) == 0 and after.marks.count_of(free.marks[taken]) == 0
  prove identical(props[prop].solid, marks[free.marks[taken]].solid)
  prove every solid: Solid {
    count_solid_at(props, before.props, solid)
      == count_solid_at(props, after.props, solid) + Int(props[prop].solid == solid)
  }

  prove every solid: Solid {
    count_solid_at(marks, free.marks, solid)
      == count_solid_at(marks, after.marks, solid) + Int(props[prop].solid == solid)
  }
}

// Once no more pairs can be made, any free prop may go to any free mark, and one of them fits.
proof fn what_close_pairs_leave(marks: [Prop], props: [Prop], free: Free) {
  require are_others_paired(marks, props, free)
  require have_same_solids(marks, props, free)
  require are_none_close(marks, props, free)
  claim every at in free.props {
    any mark in free.marks { marks[mark].solid == props[at].solid }
  }

  claim every at in free.props {
    every mark in marks { not has_to_itself(props, at, mark) }
  }

  claim every mark in free.marks {
    every prop in props { not is_close_only_to(prop, marks, mark) }
  }

  claim if free.props.is_empty() {
    every prop in props {
      any mark in marks { is_close_to(prop, mark) }
    }
  }

  prove every at in free.props {
    any mark in free.marks { marks[mark].solid == props[at].solid }
  } by {
    prove count_solid_at(props, free.props, props[at].solid) > 0
  }
}
