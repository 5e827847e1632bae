import ./fixtures { example, example_text, example_with }
import ./grid_loss { Outage }
import ./start { Start }

fn refusal(part: Str, replacement: Str) -> Text {
  _ = parse(example_with(part, replacement)) catch e { return e.message }
  "accepted"
}

test "a mistake in the rotor is refused, with its place" {
  expect refusal(`"blades": 3`, `"blades": 0`) == "line 3: rotor.blades: must be 1 or more"
  expect refusal(`"blades": 3`, `"blades": 3, "pitch": 1`)
    == "line 3: rotor.pitch: the name at column 18 isn't allowed here"
  expect refusal(`"tip_radius_m": 8`, `"tip_radius_m": 7.8`).contains("between the hub and the tip")
  expect refusal(`"radius_m": 2.4`, `"radius_m": 1.6`).contains("in order of radius")
  expect refusal(`"thin": [`, `"slim": [`).contains("foil isn't in foils")
  expect refusal("[-180,", "[-170,").contains("rotor.foils.thick: needs angles that rise from -180")
}

test "a damaged study is read or refused, and never crashes the reader" (
  position: u16,
  new_byte: u8?,
) {
  var source = example_text().into_bytes()
  at = Int(position) % source.size
  if new_byte is some(byte) { source[at] = byte } else { source.truncate(at) }
  _ = parse(source.utf8_lossy()) catch e {
    expect not e.message.is_empty()
    return
  }
}

test "the shear has to reach over the whole rotor" {
  expect refusal(`"hub_height_m": 15`, `"hub_height_m": 9`).contains("site.shear must cover")
  expect refusal(`"hub_height_m": 15`, `"hub_height_m": 23`).contains("site.shear must cover")
  expect refusal(`"hub_height_m": 15`, `"hub_height_m": 22`) == "accepted"
  expect refusal("[15, 1]", "[15, 0]").contains("above 0 at the hub")
}

test "the blades have to clear the seabed, even if the shear goes below it" {
  source =
    example_with("[[2, 0.75]", "[[-2, 0.75]").replace(`"hub_height_m": 15`, `"hub_height_m": 8`)
  expect parse(source) fails Invalid { message } and message.contains("would hit the seabed")
}

test "parts that don't fit together are refused" {
  for (part, replacement, message) in [
    (`"lowest_m_s": 2.5`, `"lowest_m_s": 1`, "must be above the cut-in"),
    (`"lowest_m_s": 2.5`, `"lowest_m_s": 1.2`, "leaves no current to start in"),
    (`"lowest_m_s": 2.5`, `"lowest_m_s": 5`, "above highest_m_s"),
    (`"step_m_s": 0.1`, `"step_m_s": 0`, "cut_out.step_m_s"),
    (`"step_m_s": 0.1`, `"step_m_s": 0.015`, "cut_out.step_m_s"),
    (`"brake_at_most_c": 120`, `"brake_at_most_c": 8`, "above the water's temperature"),
    (`"brake_c": 350`, `"brake_c": 601`, "brake.fade must cover"),
    (`"standstill_rpm": 0.5`, `"standstill_rpm": 50`, "below every trip_rpm"),
    (`"soft-brake"`, `"balanced"`, "each with its own name"),
    (`"soft-brake"`, `"soft\u001b"`, "must be printable"),
    (`"seeds": [1, 2, 3]`, `"seeds": []`, "seeds: needs one or more"),
    (`"at_s": 15`, `"at_s": 40`, "starts after the script ends"),
    (`"at_s": 35`, `"at_s": 1`, "in order of time"),
    ("[0, 0.0]", "[5, 0.0]", "starts at time 0"),
  ] {
    expect refusal(part, replacement).contains(message)
  }
}

test "a time step that's too long is refused, with one that will do" {
  expect refusal(`"time_step_s": 0.01`, `"time_step_s": 0.1`)
    == "time_step_s: too long to follow a brief peak; use 0.01000 or less"
  for (part, replacement, reason) in [
    (`"time_step_s": 0.01`, `"time_step_s": 0.01`, "accepted"),
    (`"time_step_s": 0.01`, `"time_step_s": 0.015`, "a brief peak"),
    (`knm_per_rad": 30000`, `knm_per_rad": 120000`, "the shaft's ringing; use 0.007502 or less"),
    (`s_per_rad": 300`, `s_per_rad": 3000`, "the shaft's ringing; use 0.009000 or less"),
    (`"speed_rpm": 36`, `"speed_rpm": 200`, "a blade's turn"),
    (`"eddy_length_m": 25`, `"eddy_length_m": 0.5`, "a passing eddy"),
    (`"density_kg_m3": 1025`, `"density_kg_m3": 102500`, "the water's pull"),
    (`"hold_gain_knm_per_rpm": 100`, `"hold_gain_knm_per_rpm": 900`, "gains in balanced"),
  ] {
    expect refusal(part, replacement).contains(reason)
  }
}

test "the time step has to follow the wake, which many blades make quick" {
  source = example_with(`"blades": 3`, `"blades": 300`)
    .replace(`"density_kg_m3": 1025`, `"density_kg_m3": 1`)
  expect parse(source) fails Invalid { message } and message.contains("to follow the wake")
}

test "the time step has to suit a gust on the fastest current that may be tried" {
  var study = example()
  study.site.eddy_length_m = 0.45
  study.cut_out.highest_m_s = 2.5

  // The spring tide's 3.9 m/s is 4.485 in the gust, and a step may last for a tenth of an eddy.
  expect parse(json.encode(study)).fastest_trial() == 3.9

  // In these steps it's rounded up to 4 m/s, which is 4.6 in the gust.
  study.cut_out.step_m_s = 0.5
  expect parse(json.encode(study)) fails Invalid {
    message: "time_step_s: too long to follow a passing eddy; use 0.009685 or less",
  }
}

test "a tide that's faster than any current that can be tried still limits the time step" {
  expect refusal("[11160, 3.9]", each("[11160, 101]", "[11160, 1e30]")).starts_with("time_step_s: ")
}

test "restart margins that just meet are refused" {
  expect refusal(`"lowest_m_s": 2.5`, `"lowest_m_s": 1.3`).contains("leaves no current to start in")
}

type Hundredths = Int where 1 <= it <= 150

test "a study is accepted just when its restart margins leave a gap" (
  cut_in: Hundredths,
  span: Hundredths,
) {
  // In thousandths of a m/s, so that the margins can meet in any span.
  gap = each(-2, 0, 2)
  margin = (10 * span - gap) / 2
  source = example_with(`"cut_in_m_s": 1`, "\"cut_in_m_s\": {cut_in}e-2")
    .replace(`"lowest_m_s": 2.5`, "\"lowest_m_s\": {cut_in + span}e-2")
    .replace(`"restart_margin_m_s": 0.15`, "\"restart_margin_m_s\": {margin}e-3")
  if gap > 0 {
    expect parse(source) succeeds
  } else {
    expect parse(source) fails Invalid { message } and message.contains("no current to start in")
  }
}

test "a study is accepted just when its shear reaches both tips" (
  longer: Hundredths,
  lowest_tip: Hundredths,
) {
  // In centimetres.
  (short_below, short_above) = each((0, 0), (1, 0), (0, 1))
  radius = 800 + longer
  hub = lowest_tip + radius
  source = example_with(`"tip_radius_m": 8`, "\"tip_radius_m\": {radius}e-2")
    .replace(`"hub_height_m": 15`, "\"hub_height_m\": {hub}e-2")
    .replace(
      "[[2, 0.75], [6, 0.88], [10, 0.94], [15, 1], [20, 1.04], [30, 1.1]]",
      "[[{lowest_tip + short_below}e-2, 0.8], [{hub + radius - short_above}e-2, 1.1]]",
    )
  if short_below + short_above == 0 {
    expect parse(source) succeeds
  } else {
    expect parse(source) fails Invalid { message } and message.contains("site.shear must cover")
  }
}

test "a gust that starts after its script ends is refused" {
  expect refusal(`"gust": { "at_s": 10`, `"gust": { "at_s": 100`)
    .ends_with("grid_losses[1]: has a gust that starts after the script ends")
}

type Tenths = Int where 0 <= it <= 12

test "a script is accepted just when its outage and its gust both happen in it" (
  outage_at: Tenths,
  gust_at: Tenths,
) {
  source = example_with(`"duration_s": 40`, `"duration_s": 1`)
    .replace(`"at_s": 15`, `"at_s": 0`)
    .replace(`"at_s": 14,`, "\"at_s\": {outage_at}e-1,")
    .replace(`"at_s": 10,`, "\"at_s\": {gust_at}e-1,")
  study = parse(source) catch e {
    expect max(outage_at, gust_at) >= 10 and e.message.contains("after the script ends")
    return
  }

  var has_outage = false, has_gust = false
  _ = study.grid_losses[1].run(
    study,
    study.settings[0],
    2.0,
    Start { seed: 1, held: :one(1.25) },
    sample => {
      if not sample.is_grid_up { has_outage = true }
      if sample.mean_m_s > 2.0 { has_gust = true }
    },
  )

  expect has_outage and has_gust
}

type StepDigits = Int where 1 <= it <= 10_000
type StepPlaces = Int where 6 <= it <= 300

// The step is `digits` with that many decimal places, so the lengths here are exact as written.
fn expect_step_limit(digits: StepDigits, places: StepPlaces, too_long: [Bool; 5]) {
  var study = example()
  study.time_step_s = F64.from_decimal(digits, -places)
  billion_steps = F64.from_decimal(digits, 9 - places)
  lengths =
    too_long.map(is_over => if is_over { billion_steps.nextafter(1e300) } else { billion_steps })
  outages: List<Outage> = [Outage { at_s: 0.0, lasts_s: 1.0 }]
  for at, edit loss in study.grid_losses {
    loss = GridLoss { name: loss.name, duration_s: lengths[at], outages, gust: none }
  }

  for at, edit tide in study.tides { tide.current = [(0.0, 1.5), (lengths[3 + at], 1.5)] }

  names = [
    `grid loss "blackout"`,
    `grid loss "gust"`,
    `grid loss "reclose"`,
    `tide "spring"`,
    `tide "neap"`,
  ]
  if too_long.find(true) is some(first) {
    expect parse(json.encode(study)) fails Invalid { message }
      and message == "{names[first]} needs more than 1000000000 time steps"
  } else {
    expect parse(json.encode(study)) succeeds
  }
}

test "a study is accepted just when no run is over a billion steps, or the first is named" (
  digits: StepDigits,
  places: StepPlaces,
  too_long: [Bool; 5],
) {
  expect_step_limit(digits, places, each(too_long, [false; 5]))
}

test "exactly a billion steps are accepted, even where dividing floats makes it more" {
  expect 9e6 / 0.009 > 1e9
  expect_step_limit(9000, 6, [false; 5])
}

test "exactly a billion steps are accepted, even if the length has more digits than a float keeps" {
  source = example_with(`"time_step_s": 0.01`, `"time_step_s": 0.0022092781970116113`)
  expect parse(source.replace("[22320,", "[2209278.1970116113,")) succeeds
  expect parse(source.replace("[22320,", "[2209278.197011612,")) fails Invalid { message }
    and message == `tide "spring" needs more than 1000000000 time steps`
}

test "any misspelled field is refused with one line number, which is its name's" {
  gap = each(" ", "\n\n")
  lines = example_text().lines()
  for at, line in lines {
    (before, some(after)) = line.cut_text(`": `) else continue

    // The foils' names are the study's own, so no spelling of them is wrong.
    if line.contains(`"thick":`) or line.contains(`"thin":`) { continue }

    // A tide's `seed` is spelled rightly with an s, too.
    letter: Str = if before.ends_with(`"seed`) { "z" } else { "s" }
    for typo in [letter, " and more"] {
      var changed = lines.map(unchanged => "{unchanged}")
      changed[at] = "{before}{typo}\":{gap}{after}"
      expect parse(changed.join("\n")) fails Invalid { message }
        and message.starts_with("line {at + 1}: ")
        and message.count("line ") == 1
        and message.contains("isn't allowed here")
    }
  }
}

test "a tide needs either a seed or some different seeds" {
  for (replacement, message) in [
    (`"seeds": [11],`, "accepted"),
    (`"seeds": [11, -4, 12],`, "accepted"),
    (`"seeds": [],`, "tides[0].seeds: needs one or more, all different"),
    (`"seeds": [11, 4, 11],`, "tides[0].seeds: needs one or more, all different"),
    (`"seed": 11, "seeds": [11],`, "tides[0]: needs either seed or seeds, and not both"),
    ("", "tides[0]: needs either seed or seeds, and not both"),
  ] {
    expect refusal(`"seed": 11,`, replacement).ends_with(message)
  }
}

test "per_year can't be negative" {
  expect refusal(`"seed": 11,`, `"seed": 11, "per_year": -0.5,`)
    .ends_with("tides[0].per_year: must be 0 or more")
}

test "a run that's too long, or a time step, is reported ahead of the tides' year" {
  var study = example()
  study.tides[0].per_year = 1.0
  (time_step_s, start) = each((1e-9, "grid loss"), (0.1, "time_step_s"), (0.01, `tide "neap"`))
  study.time_step_s = time_step_s
  expect parse(json.encode(study)) fails Invalid { message } and message.starts_with(start)
}

test "an overspeed's downtime has to be above 0" {
  refused = "controller.overspeed_downtime_s: must be above 0"
  for (seconds, message) in [
    ("0", refused),
    ("-60", refused),
    ("0.001", "accepted"),
    ("1e308", "accepted"),
  ] {
    expect refusal(`"reset":`, "\"overspeed_downtime_s\": {seconds}, \"reset\":").ends_with(message)
  }
}

type Scale = Int where 1 <= it <= 40                  // In quarters.
type ProposedMicros = Int where 1000 <= it <= 60_000  // A time step, which may be too long.

test "no turbine is run in steps over 0.01 s, and the step that a refusal gives will do" (
  heaviness: Scale,
  softness: Scale,
  step_us: ProposedMicros,
) {
  var study = example()
  study.drivetrain.rotor_inertia_t_m2 *= F64(heaviness) / 4.0
  study.drivetrain.generator_inertia_t_m2 *= F64(heaviness) / 4.0
  study.drivetrain.shaft_stiffness_knm_per_rad /= F64(softness) / 4.0
  study.time_step_s = F64.from_decimal(each(step_us, 10_001), -6)
  accepted = parse(json.encode(study)) catch e {
    advice = try e.message.cut_text("; use ").1
    study.time_step_s = try Positive.of(try advice.trim_suffix(" or less").to_float())
    parse(json.encode(study))
  }

  expect accepted.time_step_s <= 0.01
}
