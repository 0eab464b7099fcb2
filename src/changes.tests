import json
import unicode

fn is_accepted(field: Str, text: Str) -> Bool {
  rock_type = if field == "rock_type" { "" } else { `"rock_type":"till",` }
  description = "\{{rock_type}\"{field}\":{json.encode(Text(text))}}"
  interval = "\{\"top\":0,\"bottom\":1,\"description\":{description}}"
  body = "\{\"stretch\":\{\"top\":0,\"bottom\":1},\"intervals\":[{interval}]}"
  _ = json.decode<DescriptionRequest>(body) catch _ { return false }
  true
}

// An approval saves up to 20,000 intervals of 2,400 bytes as JSON, in a statement that can have
// 256 MB. test/largest.py tries that with text that doubles.
test "no character that a description accepts is over twice its size as JSON" {
  field = each("rock_type", "color", "grain_size", "alteration", "notes")
  expect is_accepted(field, "é \"x\"")
  for code in 0..0x1_0000 {
    letter = Char.of(u32(code)) else continue
    escaped_size = json.encode("{letter}").size - 2
    if escaped_size > 2 * letter.utf8_size() { expect not is_accepted(field, "a{letter}a") }
  }
}

// The controls are the 65 characters of Unicode's category Cc.
test "a description is refused just for a control character that is no tab or line break" {
  field = each("rock_type", "color", "grain_size", "alteration", "notes")

  // A rock type can't have capitals.
  refused = List.filled_by(0x3000, code => code).filter(code => {
    letter = Char.of(u32(code)) else panic("the surrogates come later")
    not is_accepted(field, unicode.lower("a{letter}a"))
  })

  controls = List.filled_by(32, i => i) + List.filled_by(33, i => 0x7F + i)
  expect refused == controls.filter(code => code is not 0x09 | 0x0A | 0x0D)
}
