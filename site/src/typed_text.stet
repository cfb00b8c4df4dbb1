// Right-to-left letters, and some invisible marks, can turn round the words that come after them.
// So to show something that a person typed, take the first of these that fits:
// 1. If nothing follows it in its block, such as a paragraph or a cell, write it as it is.
// 2. If it's an element of its own, such as a link or the name that begins a line of history, put
//    it in a `<bdi>`. style.css makes that a box, which doesn't wrap with the words around it.
// 3. If it's in the middle of a string, such as a sentence or a dialog's question, pass it through
//    `isolated`.
//
// Add each new screen that shows such text to src/typed_text.tests.
import unicode

// A browser draws what's between U+2068 and U+2069 by itself, in the direction of its first letter.
pub fn isolated(typed: Str) -> Text {
  var text = ""
  for c in typed.chars {
    match c {
      // These force a direction, or end one.
      '\u{202a}'..='\u{202e}' | '\u{2066}'..='\u{2069}' => {}
      // A break would end the isolation.
      '\n' | '\r' | '\u{1c}'..='\u{1e}' | '\u{85}' | '\u{2028}' | '\u{2029}' => text.push(' ')
      else => text.push_char(c)
    }
  }

  if text.bytes.all(byte => byte < 128) { text } else { "\u{2068}{text}\u{2069}" }
}

// For a message that quotes what someone typed, which may have quotation marks of its own.
pub fn with_quote_isolated(message: Str) -> Text {
  (before, some(rest)) = message.cut_text("“") else return message
  (quoted, after) = unicode.split_suffix_where(rest, c => c != '”')
  typed = quoted.strip_suffix("”") else return message
  "{before}“{isolated(typed)}”{after}"
}
