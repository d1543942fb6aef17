// When the goat looks at the camera, the director gives her one of her own.
import ../rules/pair { Pair }
import ../rules/roster
import ../rules/units { as_fraction }
import ./goat_head { Coat, Head }
import ./paint { Pen, box, disc, in_meters_at, inside_that, limb, sign, turned }
import ./plane { Point, ease, wave, xy }

pub fn draw(pen: Pen, size: Point, pair: Pair, seconds: F64) {
  turn = ease(as_fraction(pair.goat.stare))
  coat = Coat.all[pair.lane]
  center = xy(0.5 * size.x, 0.34 * size.y)
  in_meters_at(pen, center, turn * min(0.52 * size.y, 0.6 * size.x), () => {
    disc(pen, "#ffffff", xy(0.0, 0.0), 0.3)
    disc(pen, "#17a0c4", xy(0.0, 0.0), 0.29)
    inside_that(pen, () => {
      limb(pen, "#e9dcc2", xy(0.0, -0.02), 0.08, xy(-0.05, -0.4), 0.15)
      box(pen, roster.in_lane(pair.lane).trim, -0.148, -0.235, 0.24, 0.035)
      turned(
        pen,
        xy(0.0, 0.03),
        0.08 * wave(seconds / 5.0),
        () => Head { coat, turn, seconds }.draw(pen),
      )
    })

    box(pen, "#0b1f33", -0.14, -0.32, 0.28, 0.07)
    sign(pen, "#ffffff", "GOAT CAM", xy(0.0, -0.285), 0.05, widest: 0.25)
  })
}
