// Paints the images on a plate. Stars, dust and the wanderer all go through the same code.
import browser
import ../rules/exposure { Exposure, Image }
import ./pen { Pen }

// A star this large shows the cross that the telescope's struts make.
const spiked_radius = 14

// `ink` is a color's red, green and blue, as in "255 160 60".
pub fn paint_images(pen: Pen, images: [Image], exposure: Exposure, ink: Str) {
  blur = F64(exposure.blur) / 100.0
  pen.save()
  pen.global_composite_operation = :lighter
  pen.fill_style = glow(pen, blur, ink)
  for image in images { paint_image(pen, image, blur) }
  pen.restore()
}

// One spot of light, with a radius of 1. Blur takes light from its core and spreads it out.
fn glow(pen: Pen, blur: F64, ink: Str) -> CanvasGradient {
  spot = pen.create_radial_gradient(0, 0, 0, 0, 0, 1)
  for (radius, sharp, soft) in [
    (0.0, 1.0, 0.95),
    (0.24, 1.0, 0.72),
    (0.38, 0.34, 0.44),
    (0.55, 0.1, 0.19),
    (0.78, 0.025, 0.05),
    (1.0, 0.0, 0.0),
  ] {
    spot.add_color_stop(radius, "rgb({ink} / {sharp + (soft - sharp) * blur})")
  }

  spot
}

// As on a real plate, a fainter image is smaller too. None reaches past its radius.
fn paint_image(pen: Pen, image: Image, blur: F64) {
  proved require 0.0 <= blur <= 1.0

  strength = (F64(image.brightness) / 100.0).sqrt()
  reach = F64(image.radius) * (0.35 + 0.65 * strength) * (0.88 + 0.12 * blur)
  pen.global_alpha = min(strength * (0.3 + F64(image.radius) * 0.1), 1.0)
  if image.radius < spiked_radius {
    paint_spot(pen, image, reach, reach)
  } else {
    paint_spot(pen, image, reach * 0.72, reach * 0.72)
    pen.global_alpha = strength * (0.9 - 0.35 * blur)
    paint_spot(pen, image, reach, 1.2 + blur)
    paint_spot(pen, image, 1.2 + blur, reach)
  }
}

fn paint_spot(pen: Pen, image: Image, across: F64, down: F64) {
  // The wanderer is clear of the other images only as far as their radii.
  spec limit = F64(image.radius) + 0.001  // The extra is for rounding.
  proved require 0.0 < across <= limit and 0.0 < down <= limit

  pen.save()
  pen.transform(across, 0, 0, down, image.place.x, image.place.y)
  pen.fill_rect(-1, -1, 2, 2)
  pen.restore()
}
