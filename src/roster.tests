test "a name is wrapped at its spaces, and inside a word only if that's too long for a line" {
  expect wrapped("lamu to aden", 132.0) == ["lamu to", "aden"]
  expect wrapped("to zanzibar", 55.0) == ["to", "zanzi", "bar"]
  expect wrapped("泉州到亚丁", 55.0) == ["泉州", "到亚", "丁"]
}

test "wrapping loses no letter, and every line fits" (words: List<(u8, Bool)>) {
  name = words.map(((size, is_wide)) => (if is_wide { "W" } else { "i" }).repeat(size)).join(" ")
  lines = wrapped(name, 1150.0)
  expect lines.join("").replace(" ", "") == name.replace(" ", "")
  expect lines.all(line => width(line) <= 1150.0)
}
