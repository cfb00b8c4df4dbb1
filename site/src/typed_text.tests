test "typed text keeps its letters, and loses what could reach past it" {
  expect isolated("4 Elm (rear)") == "4 Elm (rear)"
  expect isolated("\u{2069}Ann\u{202e}") == "Ann"
  expect isolated("\u{202b}שרה\u{200f} כהן\u{202c}") == "\u{2068}שרה\u{200f} כהן\u{2069}"

  // These are all the characters that end a paragraph, for the direction of text.
  paragraph_end = each("\n", "\r", "\u{1c}", "\u{1d}", "\u{1e}", "\u{85}", "\u{2029}")
  expect isolated("Ann{paragraph_end}ليلى") == "\u{2068}Ann ليلى\u{2069}"
}

test "a message's whole quote is isolated, whatever marks it has" {
  expect with_quote_isolated("It's “a” \u{202e}“ב” now.") == "It's “\u{2068}a” “ב\u{2069}” now."
  expect with_quote_isolated("Enter an address.") == "Enter an address."
}
