// The counting that the stagehand's claims rest on. None of this is built into the program.
part of stagehand

// The props that have been `seen` pair off with marks that they're like, apart from those that are
// `astray`. The marks that aren't in a pair are `free`, and no more pairs could be made.
spec fn are_left_over(
  marks: [Prop],
  free: [Int],
  props: [Prop],
  astray: [Int],
  seen: [Prop],
) -> Bool {
  (every mark in free { 0 <= mark < marks.size })
    and (every at in astray { 0 <= at < props.size })
    and (every at in astray {
      every mark in free { not is_like(props[at], marks[mark]) }
    })
    and (every like: Prop {
      count_like(marks, like) - count_like_at(marks, free, like)
        == count_like(seen, like) - count_like_at(props, astray, like)
    })
    and every solid: Solid {
      count_solid(marks, solid) - count_solid_at(marks, free, solid)
        == count_solid(seen, solid) - count_solid_at(props, astray, solid)
    }
}

// What that means once all the props have been seen, beginning with `first`.
proof fn what_is_left_over(marks: [Prop], free: [Int], props: [Prop], astray: [Int], first: Size) {
  require props.size == marks.size and first < props.size and free.size == astray.size
  require every at in 0..props.size { props[at].solid == marks[at].solid }
  require are_left_over(marks, free, props, astray, props[first..] + props[..first])
  claim if astray.is_empty() {
    every at in 0..sample_count {
      props.any(it => shades(it, at)) == marks.any(it => shades(it, at))
    }
  }

  claim every at in astray { is_astray(props[at], marks, props) }
  claim have_same_solids(marks, free, props, astray)
  claim every mark in free { is_unfilled(marks[mark], marks, props) }

  prove every like: Prop {
    count_like(props[first..] + props[..first], like) == count_like(props, like)
  }

  if astray.is_empty() { like_props_cast_one_shadow(marks, props) }
  prove every at in astray { is_astray(props[at], marks, props) } by {
    prove count_like_at(marks, free, props[at]) == 0
  }

  prove every solid: Solid {
    count_solid_at(marks, free, solid) == count_solid_at(props, astray, solid)
  } by {
    rotating_keeps_counts(props, first, Prop { ..props[first], solid })
    same_solids(marks, props, solid)
  }

  prove every mark in free { is_unfilled(marks[mark], marks, props) } by {
    prove count_like_at(props, astray, marks[mark]) == 0
  }
}

spec fn count_like_at(props: [Prop], positions: [Int], like: Prop) -> Int {
  positions.count(at => props.get(at) is some(it) and is_like(it, like))
}

spec fn count_solid(props: [Prop], solid: Solid) -> Int { props.count(it => it.solid == solid) }

spec fn count_solid_at(props: [Prop], positions: [Int], solid: Solid) -> Int {
  positions.count(at => props.get(at) is some(it) and it.solid == solid)
}

proof fn rotating_keeps_counts(props: [Prop], first: Size, like: Prop) {
  require first <= props.size
  claim count_like(props[first..] + props[..first], like) == count_like(props, like)
  claim count_solid(props[first..] + props[..first], like.solid) == count_solid(props, like.solid)
}

proof fn same_solids(marks: [Prop], props: [Prop], solid: Solid) {
  require props.size == marks.size
  require every at in 0..props.size { props[at].solid == marks[at].solid }
  claim count_solid(props, solid) == count_solid(marks, solid)
}

proof fn like_props_cast_one_shadow(marks: [Prop], props: [Prop]) {
  require every like: Prop { count_like(props, like) == count_like(marks, like) }
  claim every at in 0..sample_count {
    props.any(it => shades(it, at)) == marks.any(it => shades(it, at))
  }

  prove every at in 0..sample_count {
    props.any(it => shades(it, at)) == marks.any(it => shades(it, at))
  } by {
    shades_too(marks, props, at)
    shades_too(props, marks, at)
  }
}

proof fn shades_too(these: [Prop], those: [Prop], at: Int) {
  require 0 <= at < sample_count
  require every like: Prop { count_like(these, like) == count_like(those, like) }
  claim if these.any(it => shades(it, at)) { those.any(it => shades(it, at)) }

  if these.first_where(it => shades(it, at)) is some(prop) {
    prove count_like(these, prop) > 0
    if those.first_where(it => is_like(it, prop)) is some(twin) {
      prove shadow_of(twin)[at] == shades(twin, at) and shadow_of(prop)[at] == shades(prop, at)
    }
  }
}

// Moving a prop that's astray onto an unfilled mark leaves one fewer unfilled. It's stated for a
// mark that may be filled too, as the induction needs that.
pub proof fn placing_fills_a_mark(marks: [Prop], props: [Prop], at: Size, mark: Prop) {
  require at < props.size and is_astray(props[at], marks, props) and not is_like(props[at], mark)
  claim count_unfilled(marks, props.with_item_at(at, mark))
    == count_unfilled(marks, props) - Int(is_unfilled(mark, marks, props))

  if marks.last() is some(last) {
    others = marks[..marks.size - 1]
    prove count_like(marks, mark) == count_like(others, mark) + Int(is_like(last, mark))
    placing_fills_a_mark(others, props, at, mark)
    like_props_count_alike(marks, last, mark)
  }
}

proof fn like_props_count_alike(props: [Prop], a: Prop, b: Prop) {
  claim if is_like(a, b) { count_like(props, a) == count_like(props, b) }
}

// Each mark that isn't `free` has a prop close to it that isn't `waiting`, and the other way round.
spec fn are_others_paired(marks: [Prop], free: [Int], props: [Prop], waiting: [Int]) -> Bool {
  (every mark in free { 0 <= mark < marks.size })
    and (every at in waiting { 0 <= at < props.size })
    and (every mark in 0..marks.size {
      free.count_of(mark) == 1
        or (free.count_of(mark) == 0 and any at in 0..props.size {
          waiting.count_of(at) == 0 and is_close(props[at], marks[mark])
        })
    })
    and every at in 0..props.size {
      waiting.count_of(at) == 1
        or (waiting.count_of(at) == 0 and any mark in 0..marks.size {
          free.count_of(mark) == 0 and is_close(props[at], marks[mark])
        })
    }
}

spec fn have_same_solids(marks: [Prop], free: [Int], props: [Prop], waiting: [Int]) -> Bool {
  every solid: Solid {
    count_solid_at(marks, free, solid) == count_solid_at(props, waiting, solid)
  }
}

spec fn are_none_close(marks: [Prop], free: [Int], props: [Prop], waiting: [Int]) -> Bool {
  every at in waiting {
    every mark in free { not is_close(props[at], marks[mark]) }
  }
}

spec fn Placing.is_among(self, marks: [Prop], free: [Int], props: [Prop], waiting: [Int]) -> Bool {
  waiting.has(@prop) and free.has(@mark) and marks[@mark].solid == props[@prop].solid
}

// A waiting `prop` takes a free mark. Those `before` and `after` it go on waiting.
proof fn one_more_pair(
  marks: [Prop],
  free: [Int],
  taken: Size,
  props: [Prop],
  before: [Int],
  prop: Size,
  after: [Int],
) {
  require are_others_paired(marks, free, props, before + [prop] + after)
  require taken < free.size and prop < props.size and is_close(props[prop], marks[free[taken]])
  claim are_others_paired(marks, free.without(taken), props, before + after)
  claim if have_same_solids(marks, free, props, before + [prop] + after) {
    have_same_solids(marks, free.without(taken), props, before + after)
  }

  (waiting, rest) = (before + [prop] + after, before + after)
  prove every at in 0..props.size { waiting.count_of(at) == rest.count_of(at) + Int(at == prop) }
  prove every mark in 0..marks.size {
    free.count_of(mark) == free.without(taken).count_of(mark) + Int(mark == free[taken])
  }

  prove rest.count_of(prop) == 0 and free.without(taken).count_of(free[taken]) == 0
  prove identical(props[prop].solid, marks[free[taken]].solid)
  prove every solid: Solid {
    count_solid_at(props, waiting, solid)
      == count_solid_at(props, rest, solid) + Int(props[prop].solid == solid)
  }

  prove every solid: Solid {
    count_solid_at(marks, free, solid)
      == count_solid_at(marks, free.without(taken), solid) + Int(props[prop].solid == solid)
  }
}

// Once no more pairs can be made, any waiting prop may go to any free mark, and one of them fits.
proof fn what_is_out_of_place(marks: [Prop], free: [Int], props: [Prop], waiting: [Int]) {
  require are_others_paired(marks, free, props, waiting)
  require have_same_solids(marks, free, props, waiting)
  require are_none_close(marks, free, props, waiting)
  claim every at in waiting {
    any mark in free { marks[mark].solid == props[at].solid }
  }

  claim every at in waiting {
    every mark in marks { not has_to_itself(props, at, mark) }
  }

  claim every mark in free {
    every prop in props { not is_close_only_to(prop, marks, mark) }
  }

  claim if waiting.is_empty() {
    every prop in props {
      any mark in marks { is_close(prop, mark) }
    }
  }

  prove every at in waiting {
    any mark in free { marks[mark].solid == props[at].solid }
  } by {
    prove count_solid_at(props, waiting, props[at].solid) > 0
  }
}
