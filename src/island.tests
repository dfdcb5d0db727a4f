import math { pi }
import vectors { vec2 }

const turn_left = "Wrong way! Turn left: ← or A"
const turn_right = "Wrong way! Turn right: → or D"

test "on the lower straight, a bow that points left and up turns right, and down turns left" {
  position = vec2(40.0, 32.0)
  (up, down) = (Hull { position, heading: pi + 0.1 }, Hull { position, heading: pi - 0.1 })
  expect up.forward().y < 0.0 and wrong_way(up) == turn_right
  expect down.forward().y > 0.0 and wrong_way(down) == turn_left
}

test "all round the basin, the call names the shorter turn, and left when dead astern" {
  for distance in 0..155 {
    position = basin.point_at(F64(distance), 12.0)
    course = basin.course_direction(position)
    for half_turns in [-3.0, -1.0, 1.0, 3.0] {
      // A turn to the right adds to the heading.
      astern = course.y.atan2(course.x) + half_turns * pi
      expect wrong_way(Hull { position, heading: astern }) == turn_left
      for off in [0.001, 1.2] {
        expect wrong_way(Hull { position, heading: astern + off }) == turn_right
        expect wrong_way(Hull { position, heading: astern - off }) == turn_left
      }

      expect wrong_way(Hull { position, heading: astern + 1.3 }) is none
    }
  }
}
