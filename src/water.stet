// The water that the rotor turns in: slower near the seabed, and full of eddies.
import random
import ./lookup { Table }
import ./quantity { Finite, Positive }
import ./rotor { Place }

pub type Intensity = F64 where 0.0 <= it <= 1.0, "must be from 0 to 1"

pub data Site {
  density_kg_m3: Positive,
  temperature_c: Finite,
  hub_height_m: Positive,
  shear: Table,  // The mean current at each height above the seabed, in any unit.
  turbulence_intensity: Intensity,  // The current's standard deviation over its mean at the hub.
  eddy_length_m: Positive,  // The integral length scale of the turbulence.
} where lookup.value_at(shear, hub_height_m) > 0.0, "needs a shear that's above 0 at the hub"

// The turbulence in one slice of water, as three independent standard normal values.
type Slice { uniform: F64, up: F64, across: F64 }

fn Slice.draw(edit rng: random.Rng) -> Slice {
  Slice { uniform: rng.normal(), up: rng.normal(), across: rng.normal() }
}

fn Slice.mix(self, share: F64, other: Slice, other_share: F64) -> Slice {
  Slice {
    uniform: @uniform * share + other.uniform * other_share,
    up: @up * share + other.up * other_share,
    across: @across * share + other.across * other_share,
  }
}

const slices_per_eddy = 50.0

// Turbulence that's frozen into the water, and carried past the rotor by the mean current. Slices
// are drawn by distance and not by time, so the time step doesn't change what a seed gives.
pub type Flow {
  site: Site,
  hub_shear: F64,
  tilt: F64,  // How much of the tips' turbulence the hub doesn't share, for each metre of radius.
  rng: random.Rng,
  behind: Slice,
  ahead: Slice,
  progress: F64 = 0.0,  // How far the rotor is from `behind` to `ahead`, from 0 to 1.
  here: Slice,
}

pub fn Flow.new(site: Site, rotor_radius: F64, seed: Int) -> Flow {
  var rng = random.new(seed)
  behind = Slice.draw(edit rng)
  ahead = next_slice(behind, edit rng)

  // This gives the hub and a tip the same correlation as two points that far apart along the flow.
  tilt = (1.0 - (-2.0 * rotor_radius / site.eddy_length_m).exp()).sqrt() / rotor_radius
  Flow {
    site,
    hub_shear: lookup.value_at(site.shear, site.hub_height_m),
    tilt,
    rng,
    behind,
    ahead,
    here: behind,
  }
}

// Correlation falls off exponentially with distance, and the variance stays at 1.
fn next_slice(previous: Slice, edit rng: random.Rng) -> Slice {
  kept = (-1.0 / slices_per_eddy).exp()
  previous.mix(kept, Slice.draw(edit rng), (1.0 - kept * kept).sqrt())
}

pub fn Flow.advance(edit self, metres: F64) {
  @progress += metres * slices_per_eddy / @site.eddy_length_m
  while @progress >= 1.0 {
    @progress -= 1.0
    @behind = @ahead
    @ahead = next_slice(@behind, edit @rng)
  }

  @here = @behind.mix(1.0 - @progress, @ahead, @progress)
}

// What `advance` makes of this flow.
pub spec fn Flow.after(self, metres: F64) -> Flow {
  var next = self
  next.advance(metres)
  next
}

// The current at a place on the rotor's disc, when its mean at the hub is `mean`.
pub fn Flow.current_at(self, place: Place, mean: F64) -> F64 {
  shear = lookup.value_at(@site.shear, @site.hub_height_m + place.radius * place.up) / @hub_shear
  apart = @tilt * place.radius
  eddy = (1.0 - apart * apart).sqrt() * @here.uniform
    + apart * (@here.up * place.up + @here.across * place.across)
  mean * (shear + @site.turbulence_intensity * eddy)
}

pub fn Flow.hub_current(self, mean: F64) -> F64 {
  mean * (1.0 + @site.turbulence_intensity * @here.uniform)
}
