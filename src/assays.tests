// Results used to be stored as plain Contents.
test "a plain number is read and written as it always was" (content: Content) {
  expect json.decode<Value>(json.encode(content)) == :measured(content)
  expect json.encode(Value.measured(content)) == json.encode(content)
}

test "a value reads back as it was written" (value: Value) {
  expect json.decode<Value>(json.encode(value)) == value
}
