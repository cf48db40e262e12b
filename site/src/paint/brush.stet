// Small conveniences that all of the paintings share.
import browser
import math { tau }
import ../rules/point { Point }

pub type Pen = CanvasRenderingContext2D

// Paints a canvas that's on the page, and again whenever the browser's graphics restart. That wipes
// every canvas, so `paint` has to make its layers afresh too.
pub fn keep_painted(canvas: HTMLCanvasElement, size: F64, paint: fn(Pen)) {
  loop {
    paint(prepare(canvas, size))
    _ = await canvas.next_contextrestored()
  }
}

// Wipes a canvas, and gives a pen that draws on it sharply, in a square `size` units across.
fn prepare(canvas: HTMLCanvasElement, size: F64) -> Pen {
  pixels = (size * window.device_pixel_ratio.clamp(1.25, 2.0)).to_int_clamped(1, 4096)
  canvas.width = pixels
  canvas.height = pixels
  pen = pen_of(canvas)
  pen.scale(F64(pixels) / size, F64(pixels) / size)
  pen.line_cap = :round
  pen.line_join = :round
  pen
}

// A pen for a canvas that's off the screen, so that a slow painting need only be made once.
pub fn layer(size: F64) -> Pen { prepare(document.create_element("canvas"), size) }

// A square picture, from the red, green, blue and opacity of each pixel.
pub fn picture(pixels: [u8], side: Int) -> HTMLCanvasElement {
  canvas = document.create_element("canvas")
  canvas.width = side
  canvas.height = side
  pen_of(canvas).put_image_data(ImageData(Uint8ClampedArray(pixels), side), 0, 0)
  canvas
}

fn pen_of(canvas: HTMLCanvasElement) -> Pen {
  canvas.get_context("2d") else panic("this browser has no 2D canvas")
}

// A path is written as it is in SVG.
pub fn fill(pen: Pen, path: Str, color: Str) {
  pen.fill_style = color
  pen.fill(Path2D(path))
}

pub fn stroke(pen: Pen, path: Str, color: Str, width: F64) {
  pen.stroke_style = color
  pen.line_width = width
  pen.stroke(Path2D(path))
}

pub fn disc(pen: Pen, center: Point, radius: F64, color: Str) {
  pen.fill_style = color
  pen.begin_path()
  pen.arc(center.x, center.y, radius, 0, tau)
  pen.fill()
}

// Fills a path with colors that are spread evenly from one point to another.
pub fn shade(pen: Pen, path: Str, from: Point, to: Point, colors: [Str]) {
  blend = pen.create_linear_gradient(from.x, from.y, to.x, to.y)
  for i, color in colors { blend.add_color_stop(F64(i) / F64(colors.size - 1), color) }

  pen.fill_style = blend
  pen.fill(Path2D(path))
}

// A soft pool of a color, which is given as "red green blue".
pub fn glow(pen: Pen, center: Point, radius: F64, color: Str, opacity: F64) {
  blend = pen.create_radial_gradient(center.x, center.y, 0, center.x, center.y, radius)
  blend.add_color_stop(0, "rgb({color} / {opacity})")
  blend.add_color_stop(1, "rgb({color} / 0)")
  pen.fill_style = blend
  pen.fill_rect(center.x - radius, center.y - radius, radius * 2.0, radius * 2.0)
}

// Whatever `paint` does to the pen's settings is undone afterward.
pub fn apart(pen: Pen, paint: fn()) {
  pen.save()
  paint()
  pen.restore()
}

pub fn placed(pen: Pen, origin: Point, scale: F64, paint: fn()) {
  apart(pen, () => {
    pen.translate(origin.x, origin.y)
    pen.scale(scale, scale)
    paint()
  })
}

pub fn within(pen: Pen, path: Str, paint: fn()) {
  apart(pen, () => {
    pen.clip(Path2D(path))
    paint()
  })
}

// Rises smoothly from 0 to 1, as `value` goes from `from` to `to`.
pub fn ramp(value: F64, from: F64, to: F64) -> F64 {
  share = ((value - from) / (to - from)).clamp(0.0, 1.0)
  share * share * (3.0 - 2.0 * share)
}

// Pale words on a rounded label.
pub fn tag(pen: Pen, words: Str, center: Point, color: Str, scale: F64 = 1.0) {
  pen.font = "italic {22.0 * scale}px Palatino, Georgia, 'Liberation Serif', serif"
  pen.text_align = :center
  pen.text_baseline = :middle
  width = pen.measure_text(words).width
  stroke(pen, "M{center.x - width / 2.0} {center.y} h{width}", color, 30.0 * scale)
  pen.fill_style = "#fffaf0"
  pen.fill_text(words, center.x, center.y)
}
