// The signs that a log can't be read, and the advice that its sender gets. Stored as it is, such a
// log would pass for a build with no errors. Nothing else is guessed at, so a log with stray bytes
// is still taken for UTF-8.
import error
import server/http { Request }
import ./log_lines

// Each line may become a row.
const max_log_lines = 5_000_000

pub type Sign =
  | form_content_type
  | wide_byte_order_mark
  | lone_zero_byte
  | gzip_signature
  | other_packed_signature
  | unended_marker
  | too_many_lines

// A form's own header would hide the first bytes of the file in it.
pub fn sign_from_headers(request: Request) -> Sign? {
  // `media_type` would fail for a header that's repeated or isn't UTF-8, and the log would be lost.
  is_form = request.headers_to_forward(["content-type"]).any(((_, value)) => {
    value.cut(';').0.trim().equals_no_case_ascii("multipart/form-data")
  })

  if is_form { :form_content_type } else { none }
}

pub fn sign_from_log(log: [u8], max_lines: Int = max_log_lines) -> Sign? {
  if sign_from_first_bytes(log) is some(sign) { return sign }

  // Any error in such a log would be read as part of its step's name.
  if log.starts_with(log_lines.step_marker) and log.find_in(log_lines.line_ends) is none {
    return :unended_marker
  }

  if log_lines.has_more_than(log, max_lines) { :too_many_lines } else { none }
}

fn sign_from_first_bytes(log: [u8]) -> Sign? {
  match log {
    [0xFF, 0xFE, ..] | [0xFE, 0xFF, ..] | [0x00, 0x00, 0xFE, 0xFF, ..] => :wide_byte_order_mark
    [0x1F, 0x8B, ..] => :gzip_signature
    [0x50, 0x4B, 0x03, 0x04, ..] => :other_packed_signature              // zip
    [0xFD, 0x37, 0x7A, 0x58, 0x5A, 0x00, ..] => :other_packed_signature  // xz
    [0x28, 0xB5, 0x2F, 0xFD, ..] => :other_packed_signature              // zstd
    // bzip2
    ['B', 'Z', 'h', '1'..='9', '1', 'A', 'Y', '&', 'S', 'Y', ..] => :other_packed_signature
    [0x78, 0x01 | 0x9C | 0xDA, ..] => :other_packed_signature  // zlib
    [0, 1..=0xFF, ..] | [1..=0xFF, 0, ..] => :lone_zero_byte
    else => none
  }
}

pub fn Sign.refusal(self) -> error.Error {
  match self {
    :form_content_type => error.new(
      415,
      "Send the log as the whole body, as curl --data-binary does, and not in a form.",
      code: "in_a_form",
    )
    :wide_byte_order_mark =>
      error.new(415, "Send the log as UTF-8, and not as UTF-16 or UTF-32.", code: "not_utf8")
    :lone_zero_byte => error.new(
      415,
      "This looks like UTF-16 or .lzma. Send the log as UTF-8, either plain or with content-encoding: gzip.",
      code: "not_utf8",
    )
    :gzip_signature =>
      error.new(415, "Send a compressed log with content-encoding: gzip.", code: "still_compressed")
    :other_packed_signature => error.new(
      415,
      "Unpack the log and send it as UTF-8, either plain or with content-encoding: gzip.",
      code: "still_compressed",
    )
    :unended_marker => error.new(
      415,
      "The log has lost its line ends. Send it with curl --data-binary, and not with -d.",
      code: "no_line_ends",
    )
    :too_many_lines =>
      error.new(413, "A log can have at most {max_log_lines} lines.", code: "too_many_lines")
  }
}
