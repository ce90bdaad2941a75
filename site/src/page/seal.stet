// What's stored begins with a checksum, since a changed digit often leaves a text that can be read.
// A text that's sealed with a `context` can only be unsealed with the same one.
import crc

pub fn sealed(text: Str, context: u32 = 0) -> Text { "{crc.crc32(context, text)} {text}" }

pub fn unsealed(stored: Str, context: u32 = 0) -> Str? {
  (checksum, rest) = stored.cut(' ')
  text = try rest
  if checksum == "{crc.crc32(context, text)}" { text } else { none }
}
