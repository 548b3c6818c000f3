// Help with aiming a throw that isn't on the tape yet.
import ./body { hand }
import ./contact { Contact, Thing }
import ./courtyard { Courtyard }
import ./recording { Recording }
import ./tape { Tape, Throw, Tick, full_strength, least_strength, loop_ticks, steepest_angle }
import ./vector { Vector }

const reach_per_strength = 3.5

// The throw that points from the hand to a spot. The further that is, the stronger the throw.
pub fn throw_toward(spot: Vector, tick: Tick) -> Throw {
  reach = spot - hand
  angle = (-reach.y).atan2(reach.x).to_degrees().round()
  strength = (reach.length() / reach_per_strength).round()
  Throw {
    tick,
    angle: angle.to_int_clamped(-steepest_angle, steepest_angle),
    strength: strength.to_int_clamped(least_strength, full_strength),
  }
}

// The spot to point at for this throw.
pub fn spot_for(throw: Throw) -> Vector {
  hand + Vector.at_angle(F64(throw.angle)) * (F64(throw.strength) * reach_per_strength)
}

// Where a ball would go, as far as its first contact. The rest is left for the player to find out.
pub data Preview { path: List<Vector>, contact: Contact? }

// `recording` is the loop that `tape` makes. A full tape has no next throw to preview.
pub fn preview(yard: Courtyard, take tape: Tape, recording: Recording, draft: Throw) -> Preview? {
  if not tape.add(draft) { return none }

  ball = Thing.ball(tape.throws.size)
  var world = copy recording.frames[draft.tick]
  var found = Preview { path: [], contact: none }
  while world.tick < loop_ticks and found.contact is none {
    found.contact = world.advance(yard, tape).first_where(contact => contact.involves(ball))
    if world.body(ball) is some(body) { found.path.push(body.position) }
  }

  found
}
