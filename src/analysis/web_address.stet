// Finds the web addresses and @handles in a listed contact, and takes them apart.
//
// Any edit here changes `bulk.edition`, so every bulky file is screened and compared again.
import unicode
import ./words { Words }

pub type Part =
  | host(Text)
  | handle(Text)   // what follows an @
  | segment(Text)  // one way to read what's between two of a path's slashes

// An address can have nearly any mark, so only a space is sure to end one. But in a list, any mark
// that isn't `is_in_address` may be where it ends. So a host or a handle stops at such a mark, and
// a segment is read up to each of them.
pub fn parts_in(contact: Str) -> List<Part> {
  text = unicode.nfkc(contact)
  var parts = List<Part>()
  for word in unicode.split_where(text, c => c.is_space()) {
    pieces = word.split('/').list()
    var is_in_path = false
    for at, piece in pieces {
      parts.append(hosts_and_handles_in(piece))
      if is_in_path { parts.append(readings_of_segment(piece)) }

      follows_scheme = at >= 2 and pieces[at - 1].is_empty()
      if follows_scheme or ends_with_host(piece) { is_in_path = true }
    }
  }

  parts
}

// Other marks are legal in an address, but in a list they're far likelier to stand beside one.
pub fn is_in_address(c: Char) -> Bool { words.is_in_word(c) or c is '.' | '_' | '-' | '+' | '\'' }

// Leaves off what a poet wouldn't bother to write. `address` is in lower case.
pub fn without_prefixes(address: Str) -> Str {
  address.trim_prefix("https://").trim_prefix("http://").trim_prefix("www.")
}

fn hosts_and_handles_in(piece: Str) -> List<Part> {
  var parts = List<Part>()
  for word in unicode.split_where(piece, c => not (is_in_address(c) or c == '@')) {
    if word.cut('@') is (user, some(rest)) {
      // An e-mail address's domain says nothing on its own.
      is_email = user.char_list().last() is some(c) and words.is_in_word(c) and is_host(rest)
      if not is_email { parts.push(:handle(rest)) }
    } else if is_host(word) {
      parts.push(:host(word))
    }
  }

  parts
}

// Initials, such as "P.O.", aren't a host.
fn is_host(word: Str) -> Bool {
  word.trim_chars(".").cut_last('.') is (_, some(ending)) and ending.size >= 2
}

const port_digits = ascii_set("0123456789")

// The host may have a port after it. An e-mail address's domain doesn't count.
fn ends_with_host(text: Str) -> Bool {
  before_port = text.trim_end_chars(port_digits).strip_suffix(":") else text
  (before, host) = unicode.split_suffix_where(before_port, is_in_address)
  is_numeric = host.count(".") == 3 and Words(host).letters.parse_digits(10) is not none
  (is_host(host) or is_numeric) and not before.ends_with("@")
}

// A shorter segment, such as /in/ or /u/, is the site's own.
const shortest_segment = 3

// Reads it as it's written and as its escapes spell it, both whole and up to each mark.
fn readings_of_segment(piece: Str) -> List<Part> {
  segment = piece.cut('?').0.cut('#').0
  var parts = List<Part>()
  for reading in [copy segment] + words.readings(unescaped(segment)) {
    var start = ""
    for c in "{reading} ".chars {
      if is_in_address(c) {
        start.push_char(c)
      } else if start.size >= shortest_segment {
        parts.push(:segment(start))
      }
    }
  }

  parts
}

// A % that starts no escape is left out, and a byte that isn't UTF-8 is read as Latin-1.
fn unescaped(part: Str) -> Text {
  pieces = part.split('%').list()
  var bytes = copy pieces[0].bytes
  for piece in pieces[1..] {
    bytes.append("%{piece}".bytes.percent_decode() else copy piece.bytes)
  }

  var text = "", at = 0
  while at < bytes.size {
    (c, size) = bytes.decode_char(at) else (Char(bytes[at]), 1)
    text.push_char(c)
    at += size
  }

  text
}
