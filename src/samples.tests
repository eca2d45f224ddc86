// Settings files that several modules' tests share.

pub const wps_bytes: [u8] = embed "../examples/namelist.wps"
pub const input_bytes: [u8] = embed "../examples/namelist.input"

pub fn wps() -> Text { Text.from_latin1(wps_bytes) }
pub fn input() -> Text { Text.from_latin1(input_bytes) }

// Returns the text with these replacements, each of which has to apply.
pub fn changed(text: Str, replacements: [(Str, Str)]) -> Text {
  var result = Text(text)
  for (from, to) in replacements {
    expect result.contains(from)
    result = result.replace(from, to)
  }

  result
}
