// Refuses text that a person could take for something other than what's read. Each reader calls
// this before it reads a token, so these mistakes are reported ahead of any other.
import scan
import ./grammar
import ./tokens { name_bytes }

// The order decides which mistake is reported. A hidden line wins, wherever it is in the text.
pub fn refuse_in_loop(text: Str) {
  claim if succeeds {
    every at in 0..text.size { not grammar.misleads_at(text, at) }
  }

  refuse_hidden_lines(text)
  refuse_c_forms_and_control_codes(text)
}

// A certificate may have the other forms, since the checker verifies it however it's read.
pub fn refuse_in_certificate(text: Str) { refuse_hidden_lines(text) }

// A comment runs to the next LF, but some editors also start a new line at these characters. What
// follows one would look like a branch to some readers, and like more comment to others.
fn refuse_hidden_lines(text: Str) {
  var input = scan.new(text)
  while not input.is_at_end() {
    _ = input.eat_until('#')
    _ = input.eat_chars_while(c => c is not '\n'..='\r' | '\u{85}' | '\u{2028}' | '\u{2029}')
    line_end = input.offset()
    if not input.eat_until('\n').is_blank() {
      fail input.error_at(line_end, "a comment's line must end with LF or CR LF")
    }
  }
}

// Reports the first `--` or leading 0 outside the comments, or control character in one. The third
// form that C reads otherwise, `==` in a chain, is left to the loop's reader, which sees the chain.
fn refuse_c_forms_and_control_codes(text: Str) {
  claim fails == any at in 0..text.size { grammar.misleads_at(text, at) }

  input = scan.new(text)
  var is_comment = false, follows_word_or_point = false
  for at, byte in text.bytes {
    invariant is_comment == grammar.is_in_comment(text, at)
    invariant follows_word_or_point
      == (at > 0 and (name_bytes.has(text[at - 1]) or text[at - 1] == '.'))

    next = text.get(at + 1)
    if is_comment {
      if control_code(byte, next) is some(code) {
        name = "U+{Int(code).hex(4).upper_ascii()}"
        fail input.error_at(
          at,
          "a comment can't hold the control character {name}: remove it, or write a space",
        )
      }

      is_comment = byte != '\n'
    } else if byte == '-' and next == '-' {
      fail input.error_at(
        at,
        "in place of `--`, write x - 1 to count down, or -(-x) to negate twice",
      )
    } else if byte == '0' and next is some('0'..='9') and not follows_word_or_point {
      fail input.error_at(at, "write this number in decimal, without a leading 0")
    } else {
      is_comment = byte == '#'
    }

    // The 0 in x01 or 1.05 doesn't start a number. The reader refuses 1.05 for not being whole.
    follows_word_or_point = name_bytes.has(byte) or byte == '.'
  }
}

// The control character that starts with these bytes of UTF-8, unless it's a tab or a line break.
fn control_code(byte: u8, next: u8?) -> u8? {
  if byte is 0x00..=0x08 | 0x0e..=0x1f | 0x7f { return byte }
  if byte == 0xc2 and next is some(0x80..=0x84 | 0x86..=0x9f) { next } else { none }
}
