// The lit screen, as it's seen from backstage.
import vectors { vec2 }
import extra/tui { Frame }
import ./picture { Region }
import ./stage

const region = Region {
  center: vec2(0.0, 0.0),
  width: F64(stage.screen_width),
  height: F64(stage.screen_height),
}

pub fn draw(edit frame: Frame) {
  picture.paint(edit frame, region, point => if stage.is_on_screen(point) { :lit } else { :dark })
}
