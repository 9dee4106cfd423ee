// The name that a begin may give to its run, as `full` in `begin refresh full`.
const max_name_bytes = 24
const name_bytes = ascii_set_where(c => c is 'a'..='z' | 'A'..='Z' | '0'..='9' | '-' | '_')

// The name is padded with zeros, so that a marker needs no allocation.
pub type Kind { padded: [u8; max_name_bytes] }

Kind is Ordered  // This is the byte order of the names, since the padding is below every byte.

pub const unnamed = pad("unnamed")  // for a run that gives no kind
pub const other = pad("other")      // for kinds that there's no room to keep apart

fn pad(name: [u8]) -> Kind {
  var padded: [u8; max_name_bytes] = [0; max_name_bytes]
  for i, byte in name { padded[i] = byte }
  Kind { padded }
}

pub fn Kind.from_name(name: [u8]) -> Kind? {
  is_sound = 1 <= name.size <= max_name_bytes and name.all(byte => name_bytes.has(byte))
  if is_sound { pad(name) } else { none }
}

pub fn Kind.name(self) -> Text { @padded[..@padded.find_or_end(0)].utf8_lossy() }

test "a name has 1 to 24 bytes, and reads back" {
  name = "x".repeat(each(0..=26))
  expect Kind.from_name(name)?.name() == if 1 <= name.size <= 24 { name } else { none }
}

test "a name has only ASCII letters, digits, - and _" {
  allowed = "-0123456789ABCDEFGHIJKLMNOPQRSTUVWXYZ_abcdefghijklmnopqrstuvwxyz"
  for code in 0..256 {
    byte = u8(code)
    expect (Kind.from_name([byte]) is not none) == allowed.bytes.has(byte)
    expect (Kind.from_name(['a', byte]) is not none) == allowed.bytes.has(byte)
  }
}

test "case matters, and unnamed and other may be written out" {
  expect Kind.from_name("unnamed") == unnamed and Kind.from_name("other") == other
  expect Kind.from_name("Other") != other
}
