// Whatever an editor may show as the end of a line.
const line_breaks: List<Text> = [
  "\n",
  "\r\n",
  "\r",
  "\u{b}",
  "\u{c}",
  "\u{85}",
  "\u{2028}",
  "\u{2029}",
]

test "whatever ends the lines, each is read by itself or the text is refused" {
  first = each("# Notes", "A: a", "")
  line_break = each(line_breaks)
  text = "{first}{line_break}B: b{each(line_breaks)}"
  found = meaningful(text) catch _ {
    expect not line_break.ends_with("\n")
    return
  }

  expect found.map(line => line.text)
    == if first == "A: a" { ["A: a", "B: b"][..] } else { ["B: b"][..] }
}
