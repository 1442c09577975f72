// What ends a line of a dossier, which may have been pasted from anywhere.

const byte_order_mark: [u8; 3] = [0xEF, 0xBB, 0xBF]

// What ends a line besides LF. CR LF goes first, since it's one break and not two.
const other_breaks: List<Text> = ["\r\n", "\r", "\u{B}", "\u{C}", "\u{85}", "\u{2028}", "\u{2029}"]

// The input with LF for each break, and no byte order mark.
pub fn normalize(input: [u8]) -> List<u8> {
  var bytes = copy (input.strip_prefix(byte_order_mark) else input)
  for line_break in other_breaks { bytes = bytes.replace(line_break, "\n") }
  bytes
}
