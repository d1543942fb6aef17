// When the goat looks at the camera, the director gives her one of her own.
import ../rules/course { leeway, middle_of }
import ../rules/pair { Pair }
import ../rules/race { player_lane }
import ../rules/roster
import ../rules/units { as_fraction, in_meters }
import ./area { Area }
import ./camera { Camera }
import ./goat_head { Coat, Head }
import ./paint { Pen, box, disc, in_meters_at, inside_that, limb, sign, turned }
import ./plane { ease, wave, xy }

// In a tall window, the caption and the controls take this many pixels across the bottom.
const caption_room = 135.0

// The grass ahead of her and below the rivals' lanes is the one place where nobody ever runs. In a
// wide window the caption leaves only the corner of that.
pub fn area(camera: Camera) -> Area {
  (size, margin) = (camera.size, 0.12 * camera.scale)
  top = camera.on_grass(0.0, in_meters(middle_of(player_lane + 1) - leeway)).y + margin
  (widest, bottom) = if size.x > size.y {
    (0.2 * size.x, size.y - margin)
  } else {
    (0.36 * size.x, size.y - caption_room)
  }

  side = max(min(widest, bottom - top), 0.0)
  Area(size.x - margin - side, top, size.x - margin, top + side)
}

pub fn draw(pen: Pen, camera: Camera, pair: Pair, seconds: F64) {
  turn = ease(as_fraction(pair.goat.stare))
  coat = Coat.all[pair.lane]
  inset = area(camera)

  // With its label, the picture reaches 0.32 meters from its center.
  in_meters_at(
    pen,
    inset.start().toward(inset.end(), 0.5),
    turn * (inset.right - inset.left) / 0.64,
    () => {
      disc(pen, "#ffffff", xy(0.0, 0.0), 0.3)
      disc(pen, "#17a0c4", xy(0.0, 0.0), 0.29)
      inside_that(pen, () => {
        limb(pen, "#e9dcc2", xy(0.0, -0.02), 0.08, xy(-0.05, -0.4), 0.15)
        box(pen, roster.in_lane(pair.lane).trim, -0.148, -0.235, 0.24, 0.035)
        turned(
          pen,
          xy(0.0, 0.03),
          0.08 * wave(seconds / 5.0),
          () => Head { coat, turn, seconds }.draw(pen),
        )
      })

      box(pen, "#0b1f33", -0.14, -0.32, 0.28, 0.07)
      sign(pen, "#ffffff", "GOAT CAM", xy(0.0, -0.285), 0.05, widest: 0.25)
    },
  )
}
