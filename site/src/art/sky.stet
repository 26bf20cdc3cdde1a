// The stars, and the Earth along the bottom of the picture.
import browser
import math { tau }
import random
import ./draw { Pen }

// Each field is from 0 to 1.
data Speck { x: F64, y: F64, size: F64 }

const stars = scatter(1, 170)
const lands = scatter(2, 14)
const clouds = scatter(3, 110)

fn scatter(seed: Int, count: Size) -> List<Speck> {
  var rng = random.new(seed)
  List.filled_by(count, _ => Speck { x: rng.float(), y: rng.float(), size: rng.float() })
}

// The Earth turns under the orbit as the seconds pass.
pub fn paint(pen: Pen, width: F64, height: F64, seconds: F64) {
  draw.shade(pen, (0.0, 0.0), (0.0, height), ["#02030a", "#050a1c", "#0b1a3c"])
  pen.fill_rect(0, 0, width, height)
  for star in stars {
    color = "rgb(225 235 255 / {0.15 + star.size * star.size * 0.75})"
    draw.disc(pen, star.x * width, star.y * height, (0.4 + star.size) * width / 950.0 + 0.1, color)
  }

  radius = width * 1.5
  pen.save()
  pen.translate(width * 0.36, height * 0.82 + radius)
  pen.scale(radius, radius)
  paint_earth(pen, seconds)
  pen.restore()
}

// The Earth has a radius of 1 here.
fn paint_earth(pen: Pen, seconds: F64) {
  draw.disc(pen, 0.0, 0.0, 1.0, "#123f80")
  pen.save()
  pen.clip()
  for land in lands { paint_patch(pen, land, seconds, 0.07, "#3f7a5577") }
  for cloud in clouds { paint_patch(pen, cloud, seconds, 0.03, "#ffffff2e") }
  pen.restore()

  air = pen.create_radial_gradient(0, 0, 0.92, 0, 0, 1.02)
  air.add_color_stop(0.0, "#04112ccc")
  air.add_color_stop(0.6, "#3b8fe822")
  air.add_color_stop(0.8, "#9fd8ffdd")
  air.add_color_stop(0.85, "#3b8fe866")
  air.add_color_stop(1.0, "#3b8fe800")
  pen.fill_style = air
  draw.circle(pen, 0.0, 0.0, 1.02)
  pen.fill()
}

// A patch is flatter the nearer it is to the horizon.
fn paint_patch(pen: Pen, patch: Speck, seconds: F64, longest: F64, color: Str) {
  length = longest * (0.3 + 0.7 * patch.size)
  pen.save()
  pen.rotate(patch.x * 0.8 - 0.28 - seconds * 0.003)
  pen.begin_path()
  pen.ellipse(0, patch.y * 0.085 - 1.0, length, length * (0.04 + 0.16 * patch.y), 0, 0, tau)
  draw.fill(pen, color)
  pen.restore()
}
