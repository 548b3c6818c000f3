// The sky, the house across the courtyard and the cobbles. They're painted once, in soft colors, so
// that they aren't mistaken for things that a ball can hit.
import ../rules/courtyard { ground, height, width }
import ../rules/vector { Vector }
import ./brush { Brush, cream, ink, scatter }

const eaves = 196.0
const bay_width = 132.0

pub fn paint(brush: Brush) {
  sky(brush)
  skyline(brush)
  facade(brush)
  for bay in 0..7 {
    middle = 150.0 + F64(bay) * bay_width
    shuttered_window(brush, middle, has_flowers: bay % 3 != 1)
    arcade(brush, middle)
  }

  washing(brush, Vector(430, 236), Vector(662, 236))
  ivy(brush)
  cobbles(brush)
}

fn sky(brush: Brush) {
  brush.box(0, 0, width, eaves).fill_fading(0, "#9fcbd3", eaves, "#fbe9c6")
  brush.oval(590, 96, 58, 58).fill("#fff6da55")
  brush.oval(590, 96, 36, 36).fill("#fff8e0")
  for (x, y) in [(210.0, 66.0), (470.0, 40.0), (880.0, 76.0)] {
    brush.box(x - 58, y, 116, 16, corner: 8).fill("#f4f4e8")
    brush.oval(x - 14, y, 24, 15).fill("#f4f4e8")
    brush.oval(x + 18, y + 2, 18, 11).fill("#f4f4e8")
  }
}

fn skyline(brush: Brush) {
  haze = "#dcc3b8"
  for house in 0..14 {
    (x, top) = (F64(house) * 72, 148 + scatter(house + 3) * 26)
    brush.box(x, top, 68, eaves - top).fill(haze)
    brush.polygon([(x - 3, top + 1), (x + 34, top - 14), (x + 71, top + 1)]).fill(haze)
  }

  brush.polygon([(96, eaves), (96, 92), (116, 58), (136, 92), (136, eaves)]).fill(haze)
  brush.archway(116, 100, 124, 6).fill("#f1e6cf")
  brush.archway(668, 108, eaves, 38).fill(haze)
  brush.archway(668, 92, 112, 5).fill(haze)
}

fn facade(brush: Brush) {
  brush.box(0, eaves, width, ground - eaves).fill_fading(eaves, "#f8e0b9", ground, "#f0cba4")
  for brick in 0..46 {
    (x, y) = (scatter(brick) * width, eaves + 20 + scatter(brick + 99) * 250)
    brush.box(x, y, 20, 7, corner: 2).fill("#d9a57c2a")
  }

  brush.box(0, 326, width, 6).fill("#e8c39b")
  brush.box(0, eaves, width, 14).fill("#c98f6e33")
  for tile in 0..60 {
    color = if scatter(tile) < 0.5 { "#dc9c7c" } else { "#e3a988" }
    brush.box(F64(tile) * 16, eaves - 16, 16, 22, corner: 6).fill(color)
  }
}

fn shuttered_window(brush: Brush, middle: F64, has_flowers: Bool) {
  brush.box(middle - 15, 234, 30, 58, corner: 2).fill("#cdb2a3")
  brush.line(Vector(middle, 235), Vector(middle, 291)).stroke("#f6e3c4", 2)
  brush.line(Vector(middle - 14, 254), Vector(middle + 14, 254)).stroke("#f6e3c4", 2)
  for left in [middle - 31, middle + 16] {
    brush.box(left, 233, 15, 60, corner: 2).fill("#b7c8ab")
    for slat in 0..8 {
      brush.box(left + 3, 238 + F64(slat) * 7, 9, 1.5).fill("#a1b699")
    }
  }

  brush.box(middle - 22, 292, 44, 8, corner: 2).fill("#e0ad8b")
  if not has_flowers { return }
  for stem in 0..6 {
    x = middle - 17 + F64(stem) * 7
    brush.oval(x, 289, 5, 4).fill("#a5bb8c")
    brush.oval(x, 282 + scatter(stem) * 5, 2.6, 2.6).fill("#e8938a")
  }
}

fn arcade(brush: Brush, middle: F64) {
  brush.archway(middle, 352, ground, 50).fill("#f8e2c0")
  brush.archway(middle, 359, ground, 43).fill_fading(359, "#d9b094", ground, "#e6c09f")
}

fn washing(brush: Brush, from: Vector, to: Vector) {
  pegs = List.filled_by(13, peg => {
    share = F64(peg) / 12
    from + (to - from) * share + Vector(0, 70 * share * (1 - share))
  })

  brush.path(pegs).stroke("#bd9f8a", 1)
  for (peg, color) in [(2, cream), (4, "#c3d6e0"), (7, "#efb9ad"), (9, cream)] {
    (left, right) = (pegs[peg], pegs[peg + 1])
    drop = Vector(2, 22 + scatter(peg) * 14)
    brush.path([left, right, right + drop, left + drop]).fill(color)
  }
}

fn ivy(brush: Brush) {
  for leaf in 0..130 {
    depth = scatter(leaf + 7) * scatter(leaf + 301)
    x = width - 14 - scatter(leaf + 555) * 110 * (1 - depth)
    color = if leaf % 3 == 0 { "#9db585" } else { "#b2c595" }
    brush.oval(x, eaves - 8 + depth * 200, 8, 5, tilt: F64(leaf)).fill(color)
  }
}

fn cobbles(brush: Brush) {
  brush.box(0, ground, width, height - ground).fill("#7d6560")
  for row in 0..4 {
    for column in 0..31 {
      x = F64(column * 32 - row % 2 * 16)
      color = if scatter(row * 40 + column) < 0.5 { "#a58c80" } else { "#998076" }
      brush.box(x + 1, ground + 2 + F64(row) * 15, 30, 13, corner: 5).fill(color)
    }
  }

  brush.box(0, ground, width, height - ground).fill_fading(ground, "#3b2a2c00", height, "#3b2a2c88")
  brush.line(Vector(0, ground), Vector(width, ground)).stroke(ink, 2)
}
