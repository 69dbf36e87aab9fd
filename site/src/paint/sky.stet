// A Jurassic coast, which drifts past beneath the animal.
import browser
import ../rules/plane { Point, point }
import ../rules/quarry { Quarry }
import ./ink { Pen, add_circle, circle, fill, shape }

// How far down the canvas the sea begins.
const horizon = 0.7

table Weather | zenith: Str | haze: Str | glow: Str | sea: Str | far: Str | middle: Str
    | near: Str {
  clear  | "#5fa8cf" | "#cfe6de" | "#ffe9b8" | "#1d7f8c" | "#b4c8b4" | "#679a94" | "#235c60"
  misty  | "#7d93c4" | "#e3cfd6" | "#ffe3c4" | "#41608a" | "#c4b6c0" | "#8285a6" | "#353f66"
  golden | "#62a0b8" | "#f3ddb0" | "#ffc57d" | "#2f7478" | "#e0ac7c" | "#ad8060" | "#5f4434"
  cool   | "#5b8fb0" | "#d3e0e4" | "#f6efd6" | "#2d6177" | "#b3c2c6" | "#73909b" | "#2f4d5b"
  dusk   | "#7a6bb0" | "#f0a9a0" | "#ffd08a" | "#4a3f7c" | "#d49590" | "#8f6288" | "#3e2856"
}

table weather(quarry: Quarry) -> Weather {
  :lagoon   => :clear
  :cliffs   => :misty
  :badlands => :golden
  :bed      => :cool
  :fold     => :dusk
}

pub fn paint(pen: Pen, quarry: Quarry, size: Point, seconds: F64) {
  colors = weather(quarry)
  backdrop = pen.create_linear_gradient(0, 0, 0, size.y)
  backdrop.add_color_stop(0, colors.zenith)
  backdrop.add_color_stop(0.45, colors.haze)
  backdrop.add_color_stop(horizon, colors.glow)
  backdrop.add_color_stop(horizon, colors.haze)
  backdrop.add_color_stop(1, colors.sea)
  pen.fill_style = backdrop
  pen.fill_rect(0, 0, size.x, size.y)

  sun = size * point(0.76, 0.56)
  for radius in [0.2, 0.13, 0.085] {
    fill(pen, circle(sun, radius * size.y), "rgb(255 248 220 / 0.2)")
  }

  fill(pen, circle(sun, 0.055 * size.y), "#fffbe9")
  clouds(pen, size, seconds)
  islands(pen, size, 5.0 * seconds, horizon, 0.09, colors.far)
  glitter(pen, size, seconds, sun.x)
  islands(pen, size, 900.0 + 16.0 * seconds, horizon + 0.06, 0.15, colors.middle)
  islands(pen, size, 2300.0 + 60.0 * seconds, 1.0, 0.2, colors.near)
}

// A number from 0 to 1 that looks random, and is the same on every frame.
fn scatter(index: Int, salt: F64) -> F64 {
  ((F64(index) * 12.9898 + salt).sin() * 43758.5).floor_mod(1.0)
}

fn clouds(pen: Pen, size: Point, seconds: F64) {
  for i in 0..7 {
    radius = size.y * (0.02 + 0.028 * scatter(i, 1.0))
    x = (size.x * 0.23 * F64(i) - 0.9 * radius * seconds).floor_mod(size.x + 14.0 * radius)
      - 7.0 * radius
    base = size.y * (0.1 + 0.42 * scatter(i, 2.0))
    cloud = Path2D()
    cloud.round_rect(x - 4.0 * radius, base - 0.7 * radius, 8.0 * radius, 0.7 * radius, [radius])
    for (along, puff) in [(-2.2, 0.75), (-0.8, 1.25), (0.8, 1.0), (2.1, 0.65)] {
      add_circle(cloud, point(x + along * radius, base - puff * radius), puff * radius)
    }

    fill(pen, cloud, "rgb(255 255 255 / 0.45)")
  }
}

// Islands stand wherever a sum of waves rises above the water.
fn islands(pen: Pen, size: Point, drift: F64, level: F64, height: F64, color: Str) {
  var skyline: List<Point> = [point(0.0, level * size.y)]
  for i in 0..=160 {
    x = size.x * F64(i) / 160.0
    at = (x + drift) / (height * size.y)
    swell = (0.55 * at).sin()
      + 0.55 * (1.3 * at + 1.0).sin()
      + 0.16 * (4.1 * at).sin()
      + 0.05 * (11.0 * at).sin()
    skyline.push(point(x, size.y * (level - height * (1.1 * max(swell - 0.1, 0.0)).tanh())))
  }

  fill(pen, shape(skyline + [point(size.x, level * size.y)]), color)
}

fn glitter(pen: Pen, size: Point, seconds: F64, sun_x: F64) {
  for i in 0..90 {
    nearness = scatter(i, 3.0).powi(2)
    x = (size.x * scatter(i, 4.0) - seconds * (6.0 + 55.0 * nearness)).floor_mod(size.x + 80.0)
      - 80.0
    shine = 0.14 + 0.6 * (-((x - sun_x) / (0.12 * size.x)).powi(2)).exp()
    pen.fill_style = "rgb(255 250 230 / {shine})"
    pen.fill_rect(
      x,
      size.y * (horizon + 0.005 + (1.0 - horizon) * nearness),
      16.0 + 60.0 * nearness,
      1.0 + 1.5 * nearness,
    )
  }
}
