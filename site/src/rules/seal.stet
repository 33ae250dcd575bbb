// A sealed text ends with its only hyphen and then a checksum, so that damage to it shows.
import codec
import crc

// This is the hyphen and eight digits.
pub const size = 9

pub fn sealed(body: Str) -> Text {
  proved require not body.has('-')
  claim is_sealed(result) and result.size == body.size + size and result[..body.size] == body
  claim every c in result[body.size..] { c is '-' | '0'..='9' | 'a'..='f' }

  "{body}-{codec.hex(crc.crc32(0, body).be_bytes())}"
}

pub spec fn is_sealed(text: [u8]) -> Bool {
  end = text.size - size
  end >= 0
    and text[end] == '-'
    and not text[..end].has('-')
    and text[end + 1..] == codec.hex_of(big_endian_bytes(crc.crc32_of(0, text[..end]), 4))
}

pub proof fn cutting_breaks_it(text: [u8], kept: Int) {
  require is_sealed(text) and 0 <= kept < text.size
  claim not is_sealed(text[..kept])
}

pub proof fn one_change_breaks_it(text: [u8], at: Int, wrong: u8) {
  require is_sealed(text) and 0 <= at < text.size and wrong != text[at]
  claim not is_sealed(text.with_item_at(at, wrong))

  end = text.size - size
  if at < end { crc.crc32_shows_change(0, text[..end], at, wrong) }
}
