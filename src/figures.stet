// The figures, in the order that they're played.
import ./pose { Pose }
import ./prop { Prop }
import ./solid { Solid }

// The wings have this many places, and the overhead view has this many colors.
pub const max_props = 7

// What a figure does at its curtain call.
pub type Flourish = bow | hop | rock

// A figure is the shadow that its props cast from their `marks`, so there's always a way to make
// it.
pub data Figure { title: Text, marks: List<Prop>, flourish: Flourish = :bow }
  where 1 <= marks.size <= max_props

// Two props of one figure that have the same solid can stand in for each other.
const cat_ear: Solid = :wedge(5.0, 5.2, 1.5, 0)
const rabbit_ear: Solid = :egg(9.0, 2.6)
const handle_rod: Solid = :rod(6.5, 1.7)
const hull_end: Solid = :wedge(4.8, 3.0, 1.2, -1)

pub const cottage = Figure {
  title: "The Cottage",
  flourish: :hop,
  marks: [
    mark(:block(11.5, 7.5, 5.0), Pose { across: 0, up: -8, nearness: 4 }),
    mark(:wedge(21.0, 8.6, 3.0, 0), Pose { across: 0, up: 3, nearness: 2 }),
    mark(:rod(7.5, 2.8), Pose { across: 8, up: 7, nearness: 1, turn: 6 }),
  ],
}

pub const fish = Figure {
  title: "The Fish",
  flourish: :rock,
  marks: [
    mark(:egg(14.0, 8.0), Pose { across: 2, up: -2, nearness: 5 }),
    mark(:wedge(11.0, 8.0, 2.0, 0), Pose { across: -16, up: -2, nearness: 3, turn: 18 }),
    mark(:wedge(9.0, 6.0, 1.5, 1), Pose { across: 1, up: 6, nearness: 2, swivel: 6 }),
    mark(:ball(4.0), Pose { across: 19, up: 7, nearness: 1 }),
  ],
}

pub const cat = Figure {
  title: "The Cat",
  marks: [
    mark(:egg(10.5, 7.5), Pose { across: -2, up: -6, nearness: 6, turn: 7 }),
    mark(:egg(8.6, 6.4), Pose { across: -6, up: 7, nearness: 4 }),
    mark(cat_ear, Pose { across: -10, up: 13, nearness: 1, turn: 1 }),
    mark(cat_ear, Pose { across: -2, up: 13, nearness: 1, turn: 23 }),
    mark(:block(13.0, 1.6, 1.6), Pose { across: 1, up: -16, nearness: 3 }),
    mark(:rod(10.0, 1.9), Pose { across: 13, up: -10, nearness: 2, turn: 5 }),
  ],
}

pub const rabbit = Figure {
  title: "The Rabbit",
  flourish: :hop,
  marks: [
    mark(:ball(9.0), Pose { across: -3, up: -8, nearness: 6 }),
    mark(:egg(7.6, 5.0), Pose { across: 10, up: 1, nearness: 4, turn: 22 }),
    mark(rabbit_ear, Pose { across: 2, up: 9, nearness: 3, turn: 9 }),
    mark(rabbit_ear, Pose { across: 8, up: 11, nearness: 3, turn: 6 }),
    mark(:ball(5.4), Pose { across: -15, up: -11 }),
    mark(:wedge(6.5, 8.5, 2.0, 0), Pose { across: 6, up: -5, nearness: 5, turn: 12 }),
    mark(:rod(12.0, 2.0), Pose { across: 4, up: -16, nearness: 2 }),
  ],
}

pub const teapot = Figure {
  title: "The Teapot",
  marks: [
    mark(:egg(10.5, 8.6), Pose { across: 0, up: -3, nearness: 7 }),
    mark(:wedge(5.5, 12.0, 2.0, 0), Pose { across: -13, up: -2, nearness: 3, turn: 3 }),
    mark(:ball(4.2), Pose { across: 0, up: 9, nearness: 1 }),
    mark(:block(8.0, 1.6, 3.0), Pose { across: 0, up: -13, nearness: 5 }),
    mark(handle_rod, Pose { across: 14, up: 4, nearness: 4, turn: 1 }),
    mark(handle_rod, Pose { across: 19, up: 0, nearness: 2, turn: 6 }),
    mark(handle_rod, Pose { across: 15, up: -7, nearness: 3, turn: 2 }),
  ],
}

pub const ship = Figure {
  title: "The Sailing Ship",
  flourish: :rock,
  marks: [
    mark(:block(12.0, 2.8, 2.0), Pose { across: 0, up: -14, nearness: 5 }),
    mark(hull_end, Pose { across: -14, up: -13, nearness: 4, turn: 12 }),
    mark(hull_end, Pose { across: 14, up: -13, nearness: 4, turn: 12, swivel: 6 }),
    mark(:rod(18.0, 1.2), Pose { across: 0, up: 3, nearness: 3, turn: 6 }),
    mark(:wedge(7.0, 9.6, 0.8, -1), Pose { across: -8, up: -1, nearness: 6, swivel: 6 }),
    mark(:wedge(9.5, 12.0, 0.8, -1), Pose { across: 8, up: -2, nearness: 2 }),
    mark(:wedge(3.6, 6.5, 0.8, 0), Pose { across: 4, up: 15, turn: 18 }),
  ],
}

pub const all: List<Figure> = [cottage, fish, cat, rabbit, teapot, ship]

fn mark(solid: Solid, pose: Pose) -> Prop { Prop { solid, pose } }
