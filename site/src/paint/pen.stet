// What the viewer's three canvases have in common. Each is painted in plate units.
import browser
import extra/zoomable/zoom { Zoom }
import ../rules/plate { height, width }
import ../rules/point { Point }

pub type Pen = CanvasRenderingContext2D

// Wipes a canvas, and sets it up to show the part of the plate that's zoomed in on.
pub fn begin(canvas: HTMLCanvasElement, zoom: Zoom) -> Pen? {
  pen = try canvas.get_context("2d")
  pen.set_transform(1, 0, 0, 1, 0, 0)
  pen.clear_rect(0, 0, canvas.width, canvas.height)
  scale = zoom.scale * F64(canvas.width) / F64(width)
  pen.translate(F64(canvas.width) / 2.0, F64(canvas.height) / 2.0)
  pen.scale(scale, scale)
  pen.translate(-zoom.x * F64(width), -zoom.y * F64(height))
  pen
}

pub fn cover_plate(pen: Pen) { pen.fill_rect(0, 0, width, height) }
