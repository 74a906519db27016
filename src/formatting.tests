expect kilograms(0) == "0.000"
expect kilograms(-5) == "-0.005"
expect kilograms(1_200_050) == "1200.050"
expect kilograms(Int.min_value()) == "-9223372036854775.808"

expect settings_text(10, 0) == "tolerance 10%"
expect settings_text(10, 0.001) == "tolerance 10%, tare 0.001 kg"
expect settings_text(7.5, 1200) == "tolerance 7.5%, tare 1200.000 kg"

test "a row with a very long cell keeps its place, and the others stay in line" {
  long = "X".repeat(65)
  expect lay_out([["Code", "kg"], [long, "1"], ["A", "200"]], [:left, :right])
    == "Code   kg\n{long}  1\nA     200\n"
}

test "a very long last cell leaves its row in line, and the others as they were" {
  long = "x".repeat(65)
  expect lay_out([["File", "Reason"], ["a", long], ["b", "short"]], [])
    == "File  Reason\na     {long}\nb     short\n"
}

test "every row is laid out once, in order, whatever is in it" (drawn: List<(Bool, Text)>) {
  rows: List<List<Text>> = List.filled_by(drawn.size, at => {
    (is_long, code) = drawn[at]
    ["{at}", if is_long { code + "X".repeat(65) } else { code }, "end"]
  })

  text = lay_out(rows, [])
  expect text.lines().size == rows.size
  for at, line in text.lines() { expect line.starts_with("{at} ") and line.ends_with(" end") }
}

test "a very long code can't send commands to the terminal either" {
  code = "\u{1b}[2J".repeat(20)
  expect not lay_out([[code], [code, "end"]], []).has(0x1b)
}
