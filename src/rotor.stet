// The forces on the blades, by blade element momentum theory with a wake that lags.
//
// Each section of a blade sweeps a ring of water, and slows and swirls that ring. The water takes
// seconds to respond, so a rotor that speeds up suddenly briefly gets more torque than a steady
// calculation would give it. That's why the wake is state here, and isn't solved for at each step.
import json { Json }
import math { pi, tau }
import ./lookup
import ./quantity { Finite, NonNegative, Positive }

// Rows of the angle of attack in degrees, the lift coefficient and the drag coefficient. A braking
// rotor passes through angles far beyond stall, so the table has to give them all.
pub type Polar = List<(Finite, Finite, NonNegative)>
  where is_full_circle(it), "needs angles that rise from -180 to 180"

fn is_full_circle(rows: [(Finite, Finite, NonNegative)]) -> Bool {
  rows.size >= 2
    and rows[0].0 == -180.0
    and rows[rows.size - 1].0 == 180.0
    and lookup.is_rising(rows, row => row.0)
}

pub type Twist = F64 where -90.0 <= it <= 90.0, "must be from -90 to 90"
pub type BladeCount = Int where it >= 1, "must be 1 or more"

// The twist is the angle between the chord and the plane of rotation.
pub data Section { radius_m: Positive, chord_m: Positive, twist_deg: Twist, foil: Text }

pub data Design {
  blades: BladeCount,
  hub_radius_m: Positive,
  tip_radius_m: Positive,
  sections: List<Section>,
  foils: Map<Text, Polar>,
}
  where is_hub_to_tip(sections, hub_radius_m, tip_radius_m),
    "needs sections in order of radius, all strictly between the hub and the tip",
    sections.all(section => foils.has(section.foil)), "has a section whose foil isn't in foils"

pub Design is Json

fn is_hub_to_tip(sections: [Section], hub: F64, tip: F64) -> Bool {
  not sections.is_empty()
    and sections.all(section => hub < section.radius_m < tip)
    and lookup.is_rising(sections, section => section.radius_m)
}

// A section, with the width of blade that it stands for.
type Strip { radius: F64, width: F64, chord: F64, twist_deg: F64, polar: Polar }

pub type Rotor {
  blades: BladeCount,
  hub_radius: F64,
  pub readonly radius: F64,
  density: F64,  // t/m³
  strips: List<Strip>,
}

// A strip reaches halfway to each of its neighbors, or else to the hub or the tip.
pub fn Rotor.new(design: Design, density_kg_m3: F64) -> Rotor {
  var strips = List<Strip>(), inner: F64 = design.hub_radius_m
  for at, section in design.sections {
    outer = if design.sections.get(at + 1) is some(next) {
      (section.radius_m + next.radius_m) / 2.0
    } else {
      design.tip_radius_m
    }

    strips.push(Strip {
      radius: section.radius_m,
      width: outer - inner,
      chord: section.chord_m,
      twist_deg: section.twist_deg,
      polar: design.foils.get(section.foil) else panic("a design has its sections' foils"),
    })

    inner = outer
  }

  Rotor {
    blades: design.blades,
    hub_radius: design.hub_radius_m,
    radius: design.tip_radius_m,
    density: density_kg_m3 / 1000.0,
    strips,
  }
}

// How much the blades have slowed and swirled one ring of water, in m/s.
type Ring { slowing: F64 = 0.0, swirl: F64 = 0.0 }

pub type Wake { rings: List<Ring> }

pub data Loads {
  torque: F64 = 0.0,
  thrust: F64 = 0.0,
  root_bending: F64 = 0.0,  // The downstream bending moment's size, on the most loaded blade.
}

// A place on the rotor's disc. `up` and `across` are the parts of a unit vector from the hub.
pub data Place { radius: F64, up: F64, across: F64 }

// Returns the force on a metre of blade for each unit of density: downstream, and in the direction
// of rotation. The water passes `through` the disc, and meets the blade head `on`.
fn Strip.force(self, through: F64, on: F64) -> (F64, F64) {
  attack = through.atan2(on).to_degrees() - @twist_deg
  wrapped = if attack > 180.0 {
    attack - 360.0
  } else if attack < -180.0 {
    attack + 360.0
  } else {
    attack
  }

  (at, share) = lookup.locate(@polar, wrapped, row => row.0)
  lift = lookup.blend(@polar[at].1, @polar[at + 1].1, share)
  drag = lookup.blend(@polar[at].2, @polar[at + 1].2, share)
  scale = 0.5 * @chord * (through * through + on * on).sqrt()
  (scale * (lift * on + drag * through), scale * (lift * through - drag * on))
}

// Prandtl's factor, for the water that slips around the blades' tips.
fn Rotor.tip_loss(self, radius: F64, through: F64, on: F64) -> F64 {
  if through == 0.0 { return 1.0 }
  sine = through.abs() / (through * through + on * on).sqrt()
  2.0 / pi * (-F64(@blades) * (@radius - radius) / (2.0 * radius * sine)).exp().acos()
}

// The thrust that keeps a ring slowed, over half the density times the ring's area. Simple momentum
// theory fails once the ring has lost 40% of its speed, and Buhl's fit to measurements takes over.
fn momentum_thrust(current: F64, slowing: F64, tip_loss: F64) -> F64 {
  (u, w) = if current < 0.0 { (-current, -slowing) } else { (current, slowing) }
  thrust = if w <= 0.4 * u {
    4.0 * tip_loss * w * (u - w)
  } else {
    8.0 / 9.0 * u * u
      + (4.0 * tip_loss - 40.0 / 9.0) * u * w
      + (50.0 / 9.0 - 4.0 * tip_loss) * w * w
  }

  if current < 0.0 { -thrust } else { thrust }
}

// The depth of water that moves with the disc, from Pitt and Peters' apparent mass.
fn Rotor.wake_depth(self) -> F64 { 16.0 / (3.0 * pi) * @radius }

// What all the blades meet and do in one ring, added up.
type RingTotal { current: F64 = 0.0, downstream: F64 = 0.0, forward: F64 = 0.0 }

// Sums the forces along each blade, and moves the wake on by `seconds`. `speed` is in rad/s, and
// `azimuth` is the first blade's angle from straight up.
pub fn Rotor.step(
  self,
  edit wake: Wake,
  speed: F64,
  azimuth: F64,
  seconds: F64,
  current_at: fn(Place) -> F64,
) -> Loads {
  var loads = Loads {}, totals = List.filled(@strips.size, RingTotal {})
  for blade in 0..@blades {
    angle = (azimuth + tau * F64(blade) / F64(@blades)).floor_mod(tau)
    (up, across) = (angle.cos(), angle.sin())
    var bending = 0.0
    for at, strip in @strips {
      current = current_at(Place { radius: strip.radius, up, across })
      ring = wake.rings[at]
      (downstream, forward) = strip.force(current - ring.slowing, speed * strip.radius + ring.swirl)
      loads.thrust += @density * downstream * strip.width
      loads.torque += @density * forward * strip.width * strip.radius
      bending += @density * downstream * strip.width * (strip.radius - @hub_radius)
      totals[at].current += current
      totals[at].downstream += downstream
      totals[at].forward += forward
    }

    loads.root_bending = max(loads.root_bending, bending.abs())
  }

  for at, strip in @strips {
    @push_ring(edit wake.rings[at], strip.radius, totals[at], speed, seconds)
  }

  loads
}

// Any force from the blades that the ring's flow of momentum doesn't balance accelerates it.
fn Rotor.push_ring(self, edit ring: Ring, radius: F64, total: RingTotal, speed: F64, seconds: F64) {
  current = total.current / F64(@blades)
  through = current - ring.slowing
  tip_loss = @tip_loss(radius, through, speed * radius + ring.swirl)
  rate = seconds / @wake_depth()
  ring.slowing += rate
    * (total.downstream / (pi * radius) - momentum_thrust(current, ring.slowing, tip_loss))
  ring.swirl += rate * (total.forward / (pi * radius) - 4.0 * tip_loss * through.abs() * ring.swirl)
}

// The shortest time in which a ring can respond, for a foil with a thin plate's lift slope.
pub fn Rotor.wake_response_time(self, current: F64, speed: F64) -> F64 {
  var stiffest = 0.0
  for strip in @strips {
    stiffest =
      max(stiffest, F64(@blades) * strip.chord / strip.radius * current.hypot(speed * strip.radius))
  }

  @wake_depth() / (4.0 * current + stiffest)
}

// About the most that the water's torque can change for each rad/s, with that same lift slope.
pub fn Rotor.steepest_slope(self, current: F64) -> F64 {
  pi * @density * F64(@blades) * current
    * @strips.sum(strip => strip.chord * strip.width * strip.radius * strip.radius)
}

pub fn Rotor.still_wake(self) -> Wake { Wake { rings: List.filled(@strips.size, Ring {}) } }

pub data Steady { loads: Loads, wake: Wake }

// Holds the rotor at one speed in a uniform current until its wake stops changing. On the edge of
// stall a wake may creep for longer, so this watches it for at most 2,000 response times.
pub fn Rotor.steady(self, current: F64, speed: F64) -> Steady {
  seconds = 0.5 * @wake_response_time(current, speed)
  var wake = @still_wake(), loads = Loads {}
  if seconds == F64.infinity() { return Steady { loads, wake } }  // Nothing is moving.
  for _ in 0..4000 {
    before = copy wake
    loads = @step(edit wake, speed, 0.0, seconds, _ => current)
    if wake.is_near(before, 1e-8 * current) { break }
  }

  Steady { loads, wake }
}

fn Wake.is_near(self, other: Wake, tolerance: F64) -> Bool {
  every at in 0..@rings.size {
    @rings[at].slowing.is_near(other.rings[at].slowing, tolerance)
      and @rings[at].swirl.is_near(other.rings[at].swirl, tolerance)
  }
}

// The force of a current on the whole disc, which power and thrust coefficients are shares of.
pub fn Rotor.disc_force(self, current: F64) -> F64 {
  0.5 * @density * pi * @radius * @radius * current * current
}
