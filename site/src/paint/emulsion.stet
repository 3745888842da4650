// The background of a plate: fog, faint clouds of gas, grain and dark corners.
import browser
import random
import ../rules/exposure { Exposure }
import ../rules/field { Field }
import ../rules/plate { Plate, height, width }
import ./pen { Pen, cover_plate }

const cloud_count = 16
const grain_size = 160

// A longer exposure fogs the glass more.
pub fn paint_fog(pen: Pen, exposure: Exposure) {
  pen.fill_style = "hsl(222 45% {3.0 + F64(exposure.depth) * 0.035}%)"
  cover_plate(pen)
}

// The clouds belong to the sky, so they're the same on every plate of a field.
pub fn paint_clouds(pen: Pen, field: Field, exposure: Exposure) {
  var rng = random.stream(field.seed(), 3)
  hue = rng.between(185, 265)
  slope = rng.float() * 1.4 - 0.7
  for _ in 0..cloud_count {
    x = rng.float() * F64(width)
    y = F64(height) / 2.0 + (x - F64(width) / 2.0) * slope + rng.normal() * 70.0
    radius = 70.0 + 150.0 * rng.float()
    color = "{hue + rng.between(-25, 45)} 55% 58%"
    cloud = pen.create_radial_gradient(x, y, 0, x, y, radius)
    cloud.add_color_stop(0, "hsl({color} / {F64(exposure.depth) * 0.0011})")
    cloud.add_color_stop(0.5, "hsl({color} / {F64(exposure.depth) * 0.00045})")
    cloud.add_color_stop(1, "hsl({color} / 0)")
    pen.fill_style = cloud
    pen.fill_rect(x - radius, y - radius, 2.0 * radius, 2.0 * radius)
  }
}

// Each piece of glass has its own grain, which is far too faint to be taken for a speck.
pub fn paint_grain(pen: Pen, plate: Plate) {
  var rng = random.new(Int(plate))
  var pixels = List.filled(grain_size * grain_size * 4, u8(220))
  for i, noise in rng.bytes(grain_size * grain_size) { pixels[i * 4 + 3] = noise / 22 }

  tile = OffscreenCanvas(grain_size, grain_size)
  tile_pen = tile.get_context("2d") else return
  tile_pen.put_image_data(ImageData(Uint8ClampedArray(pixels), grain_size, grain_size), 0, 0)
  pen.fill_style = pen.create_pattern(tile, "repeat") else return
  cover_plate(pen)
}

pub fn paint_vignette(pen: Pen) {
  (x, y) = (width / 2, height / 2)
  shade = pen.create_radial_gradient(x, y, 260, x, y, 520)
  shade.add_color_stop(0, "rgb(0 0 0 / 0)")
  shade.add_color_stop(1, "rgb(0 0 0 / 0.5)")
  pen.fill_style = shade
  cover_plate(pen)
}
