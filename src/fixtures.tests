// The example study, which tests vary.
import ./study { Study }

const example_bytes: [u8] = embed "../examples/fundy.json"

pub fn example_text() -> Text { example_bytes.utf8() else panic("the example is UTF-8") }

// Returns the example's text with one part of it replaced.
pub fn example_with(part: Str, replacement: Str) -> Text {
  require example_text().contains(part)

  example_text().replace(part, replacement)
}

pub fn example() -> Study {
  study.parse(example_text()) catch e { panic("{e.message}") }
}

// The example, in water that's the same everywhere.
pub fn calm_example() -> Study {
  var calm = example()
  calm.site.turbulence_intensity = 0.0
  calm.site.shear = [(0.0, 1.0), (30.0, 1.0)]
  calm
}
