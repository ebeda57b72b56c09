test "every way of reading finds an ordinary tag, in any capitals" {
  (text, is_closing) = each(("<sup>", false), ("<SUP class=a>", false), ("</sup>", true))
  tag = Tag { name: "sup", is_closing, end: text.size }
  expect read(text, 0) == tag and read_simple(text, 0) == tag
  expect starts_with(text, if is_closing { "</sup" } else { "<sup" })
}

test "a wrapped tag is markup, but isn't simple" {
  text = "<sup\nclass=a>"
  expect read(text, 0)?.end == text.size and read_simple(text, 0) is none
}

test "a placeholder is no markup, unless it has the name of an element that protects its text" {
  expect read(each("<Name>", "<Ihr Name>"), 0) is none
  expect read("<Q>", 0)?.is_quoting() == true and read("<CODE>", 0)?.is_code() == true
}
