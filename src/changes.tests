import json

fn is_accepted(field: Str, text: Str) -> Bool {
  rock_type = if field == "rock_type" { "" } else { `"rock_type":"till",` }
  description = "\{{rock_type}\"{field}\":{json.encode(Text(text))}}"
  interval = "\{\"top\":0,\"bottom\":1,\"description\":{description}}"
  body = "\{\"stretch\":\{\"top\":0,\"bottom\":1},\"intervals\":[{interval}]}"
  _ = json.decode<DescriptionRequest>(body) catch _ { return false }
  true
}

// An approval saves up to 20,000 intervals of 2,400 bytes as JSON, in a statement that can have
// 256 MB. test/largest.py tries that with text that doubles.
test "no character that a description accepts is over twice its size as JSON" {
  field = each("rock_type", "color", "grain_size", "alteration", "notes")
  expect is_accepted(field, "é \"x\"")
  for code in 0..0x1_0000 {
    letter = Char.of(u32(code)) else continue
    escaped_size = json.encode("{letter}").size - 2
    if escaped_size > 2 * letter.utf8_size() { expect not is_accepted(field, "a{letter}a") }
  }
}
