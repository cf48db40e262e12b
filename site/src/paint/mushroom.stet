// The cutting board, and the mushroom on it before there's any stain.
import browser
import random { Rng }
import ../rules/point { Point }
import ../rules/stain { board_size }
import ./brush { Pen, disc, fill, glow, shade, stroke, within }

pub const dome = "M36 285 C20 130 190 36 356 38 C530 36 702 126 684 285"

const stem = "C470 310 462 335 466 370 C472 440 532 520 516 608 C506 668 440 690 360 690"
  + " C276 692 212 666 204 604 C192 520 248 440 254 370 C258 335 250 310 220 306"

const pores = "M38 284 C42 350 160 378 262 350 L458 350 C560 376 678 352 682 284 Z"

pub const flesh = "{dome} C660 318 560 300 500 306 {stem} C160 300 60 318 36 285 Z"

pub fn paint_board(pen: Pen) {
  var rng = random.new(3)
  shade(pen, "M0 0 H720 V720 H0 Z", Point {}, Point(500.0, 720.0), [
    "#5a3c27", "#462d1e", "#332015",
  ])
  for _ in 0..150 {
    (y, sway) = (rng.float() * board_size, rng.normal() * 9.0)
    tint = if rng.chance(0.6) { "20 10 4" } else { "170 120 76" }
    grain = "M0 {y} C240 {y - 22.0 + sway} 460 {y + 26.0 - sway} 720 {y + sway}"
    stroke(pen, grain, "rgb({tint} / {rng.float() * 0.2})", 0.5 + rng.float() * 2.0)
  }

  // These are the scars of earlier fortunes.
  for _ in 0..46 {
    start = anywhere(edit rng)
    scar = "M{start.x} {start.y} l{rng.normal() * 26.0} {30.0 + rng.float() * 70.0}"
    stroke(pen, scar, "rgb(222 184 140 / 0.13)", 0.8)
  }

  glow(pen, Point(96.0, 560.0), 80.0, "30 60 120", 0.25)
  paint_knife(pen)
}

pub fn paint_cloth(pen: Pen, color: Str) {
  fill(pen, "M0 0 H720 V720 H0 Z", color)
  for at in 0..=720 by 72 {
    for stripe in ["M{at} 0 V720", "M0 {at} H720"] {
      stroke(pen, stripe, "rgb(8 6 20 / 0.24)", 36.0)
    }
  }

  for at in 0..720 by 4 {
    stroke(pen, "M{at} 0 V720 M0 {at} H720", "rgb(8 6 20 / 0.16)", 1.4)
  }

  paint_knife(pen)
}

fn paint_knife(pen: Pen) {
  brush.apart(pen, () => {
    pen.translate(626, 560)
    pen.rotate(0.16)
    cast_shadow(pen, 8.0)
    blade = "M10 20 V-160 C-14 -130 -24 -70 -22 20 Z"
    shade(pen, blade, Point(-22.0, 0.0), Point(10.0, 0.0), ["#5f8fd0", "#d5dadf", "#8d949c"])
    handle = "M-12 20 H11 C15 60 16 100 12 126 Q0 138 -13 126 C-10 90 -16 56 -12 20 Z"
    shade(pen, handle, Point(-14.0, 0.0), Point(15.0, 0.0), ["#d9c49c", "#a98c5f"])
    pen.shadow_color = "transparent"
    for y in [46.0, 104.0] { disc(pen, Point(0.5, y), 3.0, "#6b4d22") }
  })
}

pub fn paint_outside(pen: Pen, edit rng: Rng) {
  stalk = "M500 306 {stem} Z"
  shade(pen, pores, Point(0.0, 290.0), Point(0.0, 368.0), ["#5e2410", "#c4622a"])
  stroke(pen, pores, "#a5401f", 5.0)
  shade(pen, stalk, Point(0.0, 330.0), Point(0.0, 690.0), [
    "#e9b949", "#e39a3c", "#c4532e", "#7e2a22",
  ])
  stroke(pen, stalk, "#a8502a", 5.0)
  within(pen, stalk, () => {
    speckle(pen, "150 36 22", edit rng)
    for width in 20..130 by 10 { stroke(pen, stalk, "rgb(70 20 8 / 0.04)", F64(width)) }
    glow(pen, Point(326.0, 530.0), 120.0, "255 226 150", 0.35)
  })

  cap = "{dome} C660 384 60 384 36 285 Z"
  stroke(pen, cap, "#57290f", 14.0)
  shade(pen, cap, Point(300.0, 30.0), Point(380.0, 350.0), ["#b06a36", "#8d4a23", "#5f2d14"])
  within(pen, cap, () => {
    speckle(pen, "70 32 12", edit rng)
    glow(pen, Point(250.0, 110.0), 210.0, "255 214 150", 0.36)
  })
}

fn speckle(pen: Pen, tint: Str, edit rng: Rng) {
  for _ in 0..2200 {
    disc(pen, anywhere(edit rng), 0.6 + rng.float() * 1.6, "rgb({tint} / {rng.float() * 0.4})")
  }
}

pub fn paint_inside(pen: Pen, edit rng: Rng) {
  paint_pores(pen, edit rng)
  paint_silhouette(pen, flesh)
  colors = ["#f6ebc4", "#faf1cf", "#f7e9b6", "#f3dfa2", "#e9c484"]
  shade(pen, flesh, Point(0.0, 40.0), Point(0.0, 690.0), colors)
  within(pen, flesh, () => {
    paint_fibers(pen, edit rng)
    glow(pen, Point(360.0, 730.0), 130.0, "170 50 40", 0.6)
    for width in [14.0, 26.0, 40.0] { stroke(pen, flesh, "rgb(205 150 60 / 0.09)", width) }
  })

  stroke(pen, "M500 306 {stem}", "#b8602f", 4.0)
  stroke(pen, dome, "#5e2f18", 13.0)
  stroke(pen, dome, "#96532a", 7.0)
}

// A plainer slice, for printing small.
pub fn paint_engraving(pen: Pen) {
  for (path, color) in [(pores, "#d9c26c"), (flesh, "#fdf6dc")] {
    fill(pen, path, color)
    stroke(pen, path, "#6b4426", 6.0)
  }

  stroke(pen, dome, "#6b4426", 16.0)
}

// The fibers run up the stem, and fan out into the cap.
fn paint_fibers(pen: Pen, edit rng: Rng) {
  for _ in 0..170 {
    side = rng.float() * 2.0 - 1.0
    fiber = "M{360.0 + side * 130.0} 700 C{360.0 + side * 210.0} 560 {360.0 + side * 96.0} 450"
      + " {360.0 + side * 96.0} 340 Q{360.0 + side * 96.0} 220"
      + " {360.0 + side * 350.0} {20.0 + side * side * 250.0}"
    tint = if rng.chance(0.5) { "255 255 240 / 0.3" } else { "190 150 80 / 0.1" }
    stroke(pen, fiber, "rgb({tint})", 0.5 + rng.float())
  }
}

fn paint_pores(pen: Pen, edit rng: Rng) {
  paint_silhouette(pen, pores)
  shade(pen, pores, Point(0.0, 296.0), Point(0.0, 364.0), ["#d9c155", "#b7a03c", "#b8742c"])
  within(pen, pores, () => {
    for x in 36..690 by 4 {
      tint = if rng.chance(0.25) { "30 84 104" } else { "84 66 14" }
      tube = "M{x} 284 l{F64(x - 360) * 0.05} 90"
      stroke(pen, tube, "rgb({tint} / {0.2 + rng.float() * 0.35})", 1.3)
    }
  })

  stroke(pen, pores, "#a5401f", 3.5)
}

fn paint_silhouette(pen: Pen, path: Str) {
  brush.apart(pen, () => {
    cast_shadow(pen, 22.0)
    fill(pen, path, "#2a180e")
  })
}

fn cast_shadow(pen: Pen, blur: F64) {
  pen.shadow_color = "rgb(10 4 0 / 0.55)"
  pen.shadow_blur = blur
  pen.shadow_offset_x = blur / 4.0
  pen.shadow_offset_y = blur / 3.0
}

fn anywhere(edit rng: Rng) -> Point { Point(rng.float(), rng.float()) * board_size }
