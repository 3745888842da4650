// An artist's impression of a world, which its field's seed decides.
import browser
import math { pi, tau }
import random { Rng }
import ../rules/field { Field }
import ./pen { Pen }

// The globe has a radius of 1, and the canvas reaches this far from its middle.
const frame = 1.6

pub fn paint_portrait(canvas: HTMLCanvasElement, field: Field) {
  pen = canvas.get_context("2d") else return
  var rng = random.stream(field.seed(), 5)
  hue = rng.below(360)
  has_rings = rng.chance(0.4)
  half = F64(canvas.width) / 2.0
  pen.set_transform(half / frame, 0, 0, half / frame, half, half)
  pen.rotate(rng.float() * 0.9 - 0.6)
  if has_rings { paint_rings(pen, hue, pi) } else { pen.scale(1.25, 1.25) }

  pen.save()
  disc(pen, 0.0, 0.0, 1.0)
  pen.clip()
  pen.fill_style = "hsl({hue} 42% 62%)"
  pen.fill()
  if rng.chance(0.5) { paint_bands(pen, edit rng, hue) } else { paint_terrain(pen, edit rng, hue) }
  paint_night_side(pen)
  pen.restore()

  if has_rings { paint_rings(pen, hue, 0.0) }
}

fn disc(pen: Pen, x: F64, y: F64, radius: F64) {
  pen.begin_path()
  pen.arc(x, y, radius, 0, tau)
}

fn paint_bands(pen: Pen, edit rng: Rng, hue: Int) {
  for _ in 0..26 {
    pen.stroke_style = "hsl({hue + rng.between(-35, 35)} 48% {rng.between(32, 90)}% / 0.5)"
    pen.line_width = 0.03 + 0.2 * rng.float()
    pen.begin_path()
    pen.ellipse(0, rng.float() * 2.2 - 1.3, 1.3, 0.25, 0, 0, pi)
    pen.stroke()
  }
}

fn paint_terrain(pen: Pen, edit rng: Rng, hue: Int) {
  for _ in 0..70 {
    pen.fill_style = "hsl({hue + rng.between(-40, 40)} 40% {rng.between(25, 92)}% / 0.22)"
    disc(pen, rng.float() * 2.0 - 1.0, rng.float() * 2.0 - 1.0, 0.04 + 0.36 * rng.float().pow(3.0))
    pen.fill()
  }
}

fn paint_night_side(pen: Pen) {
  shade = pen.create_radial_gradient(-0.45, -0.4, 0.05, -0.3, -0.25, 1.45)
  shade.add_color_stop(0, "rgb(255 250 235 / 0.3)")
  shade.add_color_stop(0.45, "rgb(4 6 16 / 0.05)")
  shade.add_color_stop(1, "rgb(4 6 16 / 0.95)")
  pen.fill_style = shade
  pen.fill_rect(-1, -1, 2, 2)
}

// Half of the rings go behind the globe and half in front, so this paints half a turn.
fn paint_rings(pen: Pen, hue: Int, from_angle: F64) {
  pen.save()
  pen.scale(1, 0.28)
  pen.line_width = 0.12
  for (radius, opacity) in [(1.22, 0.4), (1.36, 0.8), (1.52, 0.5)] {
    pen.stroke_style = "hsl({hue + 30} 35% 80% / {opacity})"
    pen.begin_path()
    pen.arc(0, 0, radius, from_angle, from_angle + pi)
    pen.stroke()
  }

  pen.restore()
}
