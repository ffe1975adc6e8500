// The counting that the stagehand's claims rest on. None of this is built into the program.
part of stagehand

// The props that have been `seen` pair off with marks that they're like, apart from those that are
// `astray`. The marks that aren't in a pair are `free`, and no more pairs could be made.
spec fn are_left_over(
  marks: [Prop],
  free: [Int],
  props: [Prop],
  astray: [Int],
  seen: [Prop],
) -> Bool {
  (every mark in free { 0 <= mark < marks.size })
    and (every at in astray { 0 <= at < props.size })
    and (every at in astray {
      every mark in free { not is_like(props[at], marks[mark]) }
    })
    and (every like: Prop {
      count_like(marks, like) - count_like_at(marks, free, like)
        == count_like(seen, like) - count_like_at(props, astray, like)
    })
    and every solid: Solid {
      count_solid(marks, solid) - count_solid_at(marks, free, solid)
        == count_solid(seen, solid) - count_solid_at(props, astray, solid)
    }
}

// What that means once all the props have been seen, beginning with `first`.
proof fn what_is_left_over(marks: [Prop], free: [Int], props: [Prop], astray: [Int], first: Size) {
  require props.size == marks.size and first < props.size and free.size == astray.size
  require every at in 0..props.size { props[at].solid == marks[at].solid }
  require are_left_over(marks, free, props, astray, props[first..] + props[..first])
  claim if astray.is_empty() {
    every at in 0..sample_count {
      props.any(it => shades(it, at)) == marks.any(it => shades(it, at))
    }
  }

  claim every at in astray { is_astray(props[at], marks, props) }
  claim every at in astray {
    any mark in free { marks[mark].solid == props[at].solid }
  }

  claim every mark in free { is_free(marks[mark], marks, props) }

  prove every like: Prop {
    count_like(props[first..] + props[..first], like) == count_like(props, like)
  }

  if astray.is_empty() { like_props_cast_one_shadow(marks, props) }
  prove every at in astray { is_astray(props[at], marks, props) } by {
    prove count_like_at(marks, free, props[at]) == 0
  }

  prove every at in astray {
    any mark in free { marks[mark].solid == props[at].solid }
  } by {
    rotating_keeps_counts(props, first, props[at])
    same_solids(marks, props, props[at].solid)
    prove count_solid_at(props, astray, props[at].solid) > 0
    prove count_solid_at(marks, free, props[at].solid) > 0
  }

  prove every mark in free { is_free(marks[mark], marks, props) } by {
    prove count_like_at(props, astray, marks[mark]) == 0
  }
}

spec fn count_like_at(props: [Prop], positions: [Int], like: Prop) -> Int {
  positions.count(at => props.get(at) is some(it) and is_like(it, like))
}

spec fn count_solid(props: [Prop], solid: Solid) -> Int { props.count(it => it.solid == solid) }

spec fn count_solid_at(props: [Prop], positions: [Int], solid: Solid) -> Int {
  positions.count(at => props.get(at) is some(it) and it.solid == solid)
}

proof fn rotating_keeps_counts(props: [Prop], first: Size, like: Prop) {
  require first <= props.size
  claim count_like(props[first..] + props[..first], like) == count_like(props, like)
  claim count_solid(props[first..] + props[..first], like.solid) == count_solid(props, like.solid)
}

proof fn same_solids(marks: [Prop], props: [Prop], solid: Solid) {
  require props.size == marks.size
  require every at in 0..props.size { props[at].solid == marks[at].solid }
  claim count_solid(props, solid) == count_solid(marks, solid)
}

proof fn like_props_cast_one_shadow(marks: [Prop], props: [Prop]) {
  require every like: Prop { count_like(props, like) == count_like(marks, like) }
  claim every at in 0..sample_count {
    props.any(it => shades(it, at)) == marks.any(it => shades(it, at))
  }

  prove every at in 0..sample_count {
    props.any(it => shades(it, at)) == marks.any(it => shades(it, at))
  } by {
    shades_too(marks, props, at)
    shades_too(props, marks, at)
  }
}

proof fn shades_too(these: [Prop], those: [Prop], at: Int) {
  require 0 <= at < sample_count
  require every like: Prop { count_like(these, like) == count_like(those, like) }
  claim if these.any(it => shades(it, at)) { those.any(it => shades(it, at)) }

  if these.first_where(it => shades(it, at)) is some(prop) {
    prove count_like(these, prop) > 0
    if those.first_where(it => is_like(it, prop)) is some(twin) {
      prove shadow_of(twin)[at] == shades(twin, at) and shadow_of(prop)[at] == shades(prop, at)
    }
  }
}

// Moving a prop that's astray onto a free mark leaves one mark fewer free. It's stated for a mark
// that may not be free too, as the induction needs that.
pub proof fn placing_fills_a_mark(marks: [Prop], props: [Prop], at: Size, mark: Prop) {
  require at < props.size and is_astray(props[at], marks, props) and not is_like(props[at], mark)
  claim count_free(marks, props.with_item_at(at, mark))
    == count_free(marks, props) - Int(is_free(mark, marks, props))

  if marks.last() is some(last) {
    others = marks[..marks.size - 1]
    prove count_like(marks, mark) == count_like(others, mark) + Int(is_like(last, mark))
    placing_fills_a_mark(others, props, at, mark)
    like_props_count_alike(marks, last, mark)
  }
}

proof fn like_props_count_alike(props: [Prop], a: Prop, b: Prop) {
  claim if is_like(a, b) { count_like(props, a) == count_like(props, b) }
}
