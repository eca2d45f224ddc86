// The settings files and the requests that several modules' tests share.
import ./fraction { Fraction }
import ./ground { Bounds, Extent }
import ./layout { Ratio }
import ./requests { Request }

pub const wps_bytes: [u8] = embed "../examples/namelist.wps"
pub const input_bytes: [u8] = embed "../examples/namelist.input"

pub fn wps() -> Text { Text.from_latin1(wps_bytes) }
pub fn input() -> Text { Text.from_latin1(input_bytes) }

// Returns the text with these replacements, each of which has to apply.
pub fn changed(text: Str, replacements: [(Str, Str)]) -> Text {
  var result = Text(text)
  for (from, to) in replacements {
    expect result.contains(from)
    result = result.replace(from, to)
  }

  result
}

// Returns the text with these settings at the end of its grids' group, each on a line of its own.
pub fn with_settings(text: Str, settings: [Str]) -> Text {
  var lines = text.split('\n').map(line => Text(line))
  sizes = lines.find_where(line => line.contains("e_we")) else panic("it has grids")
  end = lines[sizes..].find_where(line => line.trim() == "/") else panic("their group has an end")
  lines[sizes + end - 1].add(settings.map(setting => "\n {setting},").join(""))
  lines.join("\n")
}

// Returns the text with some other max_dom.
pub fn with_max_dom(text: Str, count: Int) -> Text {
  (before, some(setting)) = text.cut_text("max_dom") else panic("it has one")
  (blanks, some(value)) = setting.cut_text("= ") else panic("it has a value")
  "{before}max_dom{blanks}= {count}{value[value.skip(0, digits)..]}"
}

const digits = ascii_set("0123456789")

// Asks for a square nest, which reaches from `low` to `high` on both axes.
pub fn nest_in(parent: Size, ratio: Ratio = 3, low: Int = -27_000, high: Int = 27_000) -> Request {
  side = Extent { low: Fraction(low), high: Fraction(high) }
  :add(parent, ratio, Bounds { x: side, y: side })
}

test "a sample can be given more settings, and another max_dom" {
  text = "&a\n/\n&b max_dom  = 12,\n e_we = 3,\n /\n&c\n/\n"
  expect with_settings(text, ["x = 1", "y = 2"]) == changed(text, [("3,", "3,\n x = 1,\n y = 2,")])
  expect with_max_dom(text, 4) == changed(text, [("12", "4")])
}
