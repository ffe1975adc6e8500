// The lit screen, as it's seen from backstage.
import vectors { vec2 }
import extra/tui { Frame }
import ./picture { Ink, Medium, Region }
import ./puzzle { Puzzle }
import ./stage

const region = Region {
  center: vec2(0.0, 0.0),
  width: F64(stage.screen_width),
  height: F64(stage.screen_height),
}

table ink_for(is_in_figure: Bool, is_in_shadow: Bool, is_selected: Bool) -> Ink {
  false | false | _     => :lit
  true  | false | _     => :uncovered
  true  | true  | false => :covered
  true  | true  | true  => :selected_covered
  false | true  | false => :spill
  false | true  | true  => :selected_spill
}

pub fn draw(edit frame: Frame, medium: Medium, puzzle: Puzzle) {
  figure = puzzle.figure.marks.map(mark => mark.shadow())
  shadows = puzzle.props.map(prop => prop.shadow())
  picture.paint(edit frame, medium, region, point => {
    if not stage.is_on_screen(point) { return :dark }
    ink_for(
      figure.any(shadow => shadow.covers(point)),
      shadows.any(shadow => shadow.covers(point)),
      shadows[puzzle.selected].covers(point),
    )
  })
}
