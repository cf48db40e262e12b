// The valley at night, without its people.
import browser
import random { Rng }
import ../rules/point { Point }
import ./brush { Pen, disc, fill, glow, shade, stroke }

pub const size = 720.0

pub fn paint(pen: Pen) {
  var rng = random.new(11)
  paint_sky(pen, edit rng)
  fill(pen, "M0 196 Q90 140 190 184 T400 170 T600 168 T720 150 V720 H0 Z", "#343a68")
  hill = "M0 250 C140 240 250 140 360 138 C470 140 580 236 720 232 V720 H0 Z"
  shade(pen, hill, Point(0.0, 140.0), Point(0.0, 440.0), ["#284566", "#1a304a"])
  for _ in 0..26 {
    x = rng.float() * size
    away = (x - 360.0).abs()
    if away > 56.0 {
      paint_pine(pen, Point(x, 152.0 + min(away * 0.36, 104.0)), 0.5 + rng.float() * 0.4)
    }
  }

  meadow = "M0 400 C180 350 300 372 400 392 S620 380 720 372 V720 H0 Z"
  shade(pen, meadow, Point(0.0, 370.0), Point(0.0, 620.0), ["#21465a", "#152c3e"])
  bank = "M0 590 C160 540 330 590 460 572 S640 556 720 574 V720 H0 Z"
  shade(pen, bank, Point(0.0, 560.0), Point(0.0, 720.0), ["#1b4148", "#0f222c"])
  lane = "M356 146 C400 230 210 330 236 450 C250 540 340 560 316 720 H404 C410 560 290 530 268 446"
    + " C240 330 412 240 364 146 Z"
  fill(pen, lane, "rgb(190 200 220 / 0.1)")
  for x in [18.0, 58.0, 668.0, 706.0] { paint_pine(pen, Point(x, 724.0), 1.5 + rng.float()) }

  paint_hut(pen)
}

fn paint_sky(pen: Pen, edit rng: Rng) {
  shade(pen, "M0 0 H720 V260 H0 Z", Point {}, Point(0.0, 210.0), ["#0e1330", "#2b2f66", "#a86f78"])
  for _ in 0..110 {
    star = Point(rng.float() * size, rng.float() * 140.0)
    disc(pen, star, 0.4 + rng.float(), "rgb(255 250 230 / {0.2 + rng.float() * 0.7})")
  }

  glow(pen, Point(596.0, 64.0), 90.0, "255 240 200", 0.3)
  disc(pen, Point(596.0, 64.0), 23.0, "#f8eecb")
}

fn paint_pine(pen: Pen, foot: Point, scale: F64) {
  brush.placed(pen, foot, scale, () => {
    fill(pen, "M0 -62 L11 -38 H6 L17 -18 H10 L21 0 H-21 L-10 -18 H-17 L-6 -38 H-11 Z", "#101d33")
  })
}

// The oracle's hut has come to look like its trade.
fn paint_hut(pen: Pen) {
  glow(pen, Point(360.0, 126.0), 84.0, "110 170 255", 0.4)
  fill(pen, "M340 146 L344 110 H376 L380 146 Z", "#8f8fa6")
  fill(pen, "M322 116 C322 70 398 70 398 116 Q360 122 322 116 Z", "#4d3340")
  fill(pen, "M353 146 V133 a7 7 0 0 1 14 0 V146 Z", "#a9d4ff")
  stroke(pen, "M382 92 V80", "#4d3340", 7.0)
  stroke(pen, "M382 70 C372 58 396 54 388 38", "rgb(170 205 255 / 0.3)", 5.0)
}
