import ./fixtures { example_text, example_with }

fn refusal(part: Str, replacement: Str) -> Text {
  _ = parse(example_with(part, replacement)) catch e { return e.message }
  "accepted"
}

test "a mistake in the rotor is refused, with its place" {
  expect refusal(`"blades": 3`, `"blades": 0`) == "line 3: rotor.blades: must be 1 or more"
  expect refusal(`"blades": 3`, `"blades": 3, "pitch": 1`).starts_with("line 3: rotor.pitch: ")
  expect refusal(`"tip_radius_m": 8`, `"tip_radius_m": 7.8`).contains("between the hub and the tip")
  expect refusal(`"radius_m": 2.4`, `"radius_m": 1.6`).contains("in order of radius")
  expect refusal(`"thin": [`, `"slim": [`).contains("foil isn't in foils")
  expect refusal("[-180,", "[-170,").contains("rotor.foils.thick: needs angles that rise from -180")
}

test "a damaged study is read or refused, and never crashes the reader" (
  position: u16,
  new_byte: u8?,
) {
  var source = example_text().into_bytes()
  at = Int(position) % source.size
  if new_byte is some(byte) { source[at] = byte } else { source.truncate(at) }
  _ = parse(source.utf8_lossy()) catch e {
    expect not e.message.is_empty()
    return
  }
}

test "the shear has to reach over the whole rotor" {
  expect refusal(`"hub_height_m": 15`, `"hub_height_m": 9`).contains("site.shear must cover")
  expect refusal(`"hub_height_m": 15`, `"hub_height_m": 23`).contains("site.shear must cover")
  expect refusal(`"hub_height_m": 15`, `"hub_height_m": 22`) == "accepted"
  expect refusal("[15, 1]", "[15, 0]").contains("above 0 at the hub")
}
