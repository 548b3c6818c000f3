// Tells a new contact from one that's still going on, such as a ball that's rolling on the cobbles.
import ./body { Body }
import ./contact { Contact, Thing }
import ./fixture { Gap }

// Two things have to part by this much before they can make contact again.
const parting_gap = 1.0

// Or one has to be knocked into the other at this speed, which is more than leaning on it gives.
const least_knocking_speed = 30.0

// How two things stand in one step. A contact is `beginning` when they first overlap. After that
// they're `pressing` while they overlap, and `lingering` while they don't but have yet to part.
pub type Touch = apart | beginning | pressing | lingering

pub type Touches {
  before: List<(Thing, Thing)> = [],
  now: List<(Thing, Thing)> = [],
  tick: Int = 0,
  felt: List<(Thing, Thing)> = [],
  pub readonly contacts: List<Contact> = [],
}

// `resting` has the pairs that are touching from the start, which make no contact.
pub fn Touches.new(take resting: List<(Thing, Thing)>) -> Touches { Touches { now: resting } }

// Forgets the contacts of the tick before, and what was felt in it.
pub fn Touches.begin_tick(edit self, tick: Int) {
  @tick = tick
  @contacts.clear()
  @felt.clear()
}

// A pair that isn't noted during a step has parted.
pub fn Touches.begin_step(edit self) { @before = replace(edit @now, []) }

pub fn Touches.is_touched(self, thing: Thing) -> Bool { @now.any(pair => pair.1 == thing) }

// All that this thing has felt during the tick, whether or not it made a contact.
pub fn Touches.felt_by(self, thing: Thing) -> List<Thing> {
  @felt
    .filter(pair => pair.0 == thing or pair.1 == thing)
    .map(pair => if pair.0 == thing { pair.1 } else { pair.0 })
}

// Keeps what a body's gap from another thing in this step means.
pub fn Touches.note(edit self, body: Body, other: Thing, gap: Gap) {
  touch = @touch_of(body, other, gap)
  if touch == :apart { return }

  pair = (body.thing, other)
  @now.push(pair)
  if touch == :beginning { @contacts.push(contact_of(@tick, body, other, gap)) }
  if is_felt(other, touch) and not @felt.has(pair) { @felt.push(pair) }
}

// What that gap would mean, if it were noted.
pub fn Touches.touch_of(self, body: Body, other: Thing, gap: Gap) -> Touch {
  if gap.distance > parting_gap { return :apart }

  pair = (body.thing, other)
  was_touching = @before.has(pair) or @now.has(pair)
  if gap.distance < 0.0 {
    if was_touching and not @is_fresh_knock(body, other, gap) { :pressing } else { :beginning }
  } else {
    if was_touching { :lingering } else { :apart }
  }
}

// The pigeon isn't solid, and ignores a ball that's lying at its feet. The basket's floor is held
// down until they've parted.
table is_felt(other: Thing, touch: Touch) -> Bool {
  _              | :beginning => true
  :prop(:pigeon) | _          => false
  _              | :pressing  => true
  :prop(:basket) | :lingering => true
  _              | _          => false
}

// A prop doesn't give way, so pressing harder on one isn't news. Two bodies may rattle for several
// steps of a tick, which is all one knock.
fn Touches.is_fresh_knock(self, body: Body, other: Thing, gap: Gap) -> Bool {
  other is not :prop(_)
    and -body.velocity.dot(gap.normal) >= least_knocking_speed
    and not @contacts.any(contact => contact.mover == body.thing and contact.other == other)
}

// If they're touching, this takes it as old news, so that it won't become a contact.
pub fn Touches.overlook(edit self, body: Body, other: Thing, gap: Gap) {
  if gap.distance <= parting_gap { @now.push((body.thing, other)) }
}

fn contact_of(tick: Int, body: Body, other: Thing, gap: Gap) -> Contact {
  spot = body.position - gap.normal * body.radius()
  Contact {
    tick,
    mover: body.thing,
    other,
    x: spot.x.round().to_int_clamped(),
    y: spot.y.round().to_int_clamped(),
    speed: body.velocity.dot(gap.normal).abs().round().to_int_clamped(),
  }
}
