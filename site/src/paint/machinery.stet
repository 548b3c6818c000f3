// The gate, the fountain and the hoist, and the basket and the bell that work them.
import math { tau }
import ../rules/courtyard { Courtyard, ground }
import ../rules/machines { Basket, Bell, Fountain, Gate, Hoist }
import ../rules/vector { Vector }
import ../rules/world { World }
import ./brush { Brush, ink, scatter }
import ./masonry { stone, wood }

const brass = "#f0b53c"

pub fn paint(brush: Brush, yard: Courtyard, world: World) {
  if yard.bell is some(bell) {
    for end in worked_by_bell(yard) { paint_sound(brush, bell.center, end, world.is_on(:bell)) }
  }

  if yard.hoist is some(hoist) { paint_hoist(brush, hoist, world.tick) }
  if yard.fountain is some(fountain) { paint_fountain(brush, fountain, world) }
  if yard.bell is some(bell) { paint_bell(brush, bell, world.bell_ticks_left) }
  if yard.gate is some(gate) { paint_gate(brush, gate, world.gate_lift) }
  if yard.basket is some(basket) {
    if yard.gate is some(gate) {
      paint_chain(brush, basket.bottom, gate.x, world.is_on(:basket))
    }

    paint_basket(brush, basket)
  }
}

fn paint_gate(brush: Brush, gate: Gate, lift: Int) {
  top = gate.lintel() - 6

  // The far side of the gateway has no outline, since balls pass in front of it.
  brush.box(gate.x - 18, top, 36, ground - top).fill("#cf947a")
  brush.box(gate.x - 4, top, 8, ground - top).fill("#b87f68")
  brush.box(gate.x - 7, top, 14, gate.foot(lift) - top, corner: 5).solid("#3f7480")

  var y = gate.foot(lift) - 12
  while y > top {
    brush.box(gate.x - 9, y - 2, 18, 4, corner: 2).solid("#a9cbd0")
    y -= 19
  }
}

// The chain under the cobbles shows what the basket works, and lights up while it does.
fn paint_chain(brush: Brush, from: Vector, gate_x: F64, is_taut: Bool) {
  depth = ground + 24
  route = [from, Vector(from.x, depth), Vector(gate_x, depth), Vector(gate_x, ground + 6)]
  color = if is_taut { "#ffd666" } else { "#b9aaa0" }
  brush.path(route).stroke(ink, 9)
  brush.path(route).stroke_dashed(color, 3, dash: 5, space: 6)
  for pulley in route[1..3] { brush.circle(pulley, 7).solid(color) }
}

// The places that the bell's sound is shown going to.
fn worked_by_bell(yard: Courtyard) -> List<Vector> {
  var ends = List<Vector>()
  if yard.gate is some(gate) and gate.trigger == :bell {
    ends.push(Vector(gate.x - 18, (gate.lintel() + ground) / 2))
  }

  if yard.fountain is some(fountain) and fountain.trigger == :bell {
    ends.push(Vector(fountain.x, ground - 8))
  }

  ends
}

// Waves of sound show what the bell works, and light up while it does. They're well apart and have
// no outline, since a ball goes through them.
fn paint_sound(brush: Brush, bell: Vector, end: Vector, is_lit: Bool) {
  (radius, sweep, spacing) = (13.0, 1.6, 22.0)
  way = end - bell
  start = way.y.atan2(way.x) - sweep / 2
  for wave in 0..(way.length() / spacing - 1).to_int_clamped(0) {
    center = end - way.direction() * (F64(wave) * spacing + radius)
    arc = brush.arc(center, radius, start, sweep)
    if is_lit {
      arc.stroke("#ffffffbb", 9)
      arc.stroke("#b01fe0", 3.5)
    } else {
      arc.stroke("#6f6394aa", 2.4)
    }
  }
}

fn paint_basket(brush: Brush, basket: Basket) {
  (x, floor) = (basket.bottom.x, basket.bottom.y)
  rim = floor - machines.basket_depth
  (narrow, wide) = (machines.basket_floor_reach, machines.basket_rim_reach)
  outline = [
    Vector(x - wide, rim),
    Vector(x - narrow, floor),
    Vector(x + narrow, floor),
    Vector(x + wide, rim),
  ]
  brush.path(outline).fill("#b67f45")
  for rib in -2..=2 {
    share = F64(rib) / 3
    brush.line(Vector(x + wide * share, rim + 1), Vector(x + narrow * share, floor)).stroke(wood, 2)
  }

  for band in 0..5 {
    share = F64(band) / 5
    (reach, y) = (wide + (narrow - wide) * share, rim + (floor - rim) * share)
    brush.line(Vector(x - reach, y), Vector(x + reach, y)).stroke("#d9a766", 3)
  }

  brush.box(x - narrow - 6, floor + 3, narrow * 2 + 12, ground - floor - 3).solid(brass)
  brush.path(outline).stroke(ink, 8)
  brush.path(outline).stroke("#e3b575", 4.5)
}

// A ring round the bell runs down with the time that it has left.
fn paint_bell(brush: Brush, bell: Bell, ticks_left: Int) {
  share_left = F64(ticks_left) / F64(machines.bell_ticks)
  brush.line(Vector(bell.center.x, 0), bell.center).stroke(wood, 2)
  if ticks_left > 0 {
    brush.arc(bell.center, 34, -tau / 4, tau * share_left).stroke("#c2531f", 4)
  }

  brush.placed(bell.center, tilt: (F64(ticks_left) / 4).sin() * share_left * 0.5, () => {
    brush.oval(0, 18, 5, 5).solid(wood)
    brush.archway(0, -21, 12, 16).solid(brass)
    brush.box(-21, 9, 42, 7, corner: 3.5).solid(brass)
    brush.line(Vector(-8, -10), Vector(-9, 2)).stroke("#fff0b8", 3)
  })
}

fn paint_fountain(brush: Brush, fountain: Fountain, world: World) {
  is_on = world.is_on(fountain.trigger)
  reach = machines.jet_reach
  if is_on {
    brush.archway(fountain.x, fountain.top - 14, ground, reach)
      .fill_fading(fountain.top, "#bfeaf5aa", ground, "#4db4dccc")
  }

  (drops, rise) = if is_on { (44, ground - fountain.top + 20) } else { (9, 18.0) }
  for drop in 0..drops {
    progress = (scatter(drop) + F64(world.tick) / 30).floor_mod(1.0)
    x = fountain.x + (scatter(drop + 50) * 2 - 1) * (reach - 4)
    brush.oval(x, ground - rise * progress, 2, 4).fill(if is_on { "#ffffffcc" } else { "#4db4dc" })
  }

  brush.box(fountain.x - reach - 8, ground, reach * 2 + 16, 16, corner: 3).solid(stone)
  brush.box(fountain.x - reach, ground, reach * 2, 9, corner: 2).solid("#4db4dc")
}

fn paint_hoist(brush: Brush, hoist: Hoist, tick: Int) {
  :block(low, high) = hoist.fixture(F64(tick)).shape else return
  knot = Vector(hoist.x, low.y - 62)
  brush.line(Vector(hoist.x, 0), knot).stroke(wood, 2)
  brush.path([low, knot, Vector(high.x, low.y)]).stroke(wood, 1.2)
  brush.box(low.x, low.y, high.x - low.x, high.y - low.y, corner: 2).solid(wood)
}
