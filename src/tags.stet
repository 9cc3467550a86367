// The ten digits of a baggage tag, any of which may be unreadable.

pub const size = 10

// The first four digits are a kind of tag and an airline, which most bags at a hub share. The rest
// are a serial number.
pub const serial_start = 4

const unreadable: u8 = '?'

pub type Tag = Text
  where it.size == size and it.bytes.all(c => c.is_digit() or c == unreadable),
    "must be 10 characters, each a digit or ?"

// For a bag with no tag left, or a passenger with no receipt.
pub const unknown: Tag = "??????????"

fn both_readable(a: Tag, b: Tag, at: Int) -> Bool {
  require 0 <= at < size

  a[at] != unreadable and b[at] != unreadable
}

// The spec's rule: readable digits agree position by position.
pub spec fn digits_agree(a: Tag, b: Tag) -> Bool {
  every at in 0..10 {
    if '0' <= a[at] <= '9' and '0' <= b[at] <= '9' { a[at] == b[at] }
  }
}

// All ten digits are readable on both, and are the same.
pub spec fn is_whole_match(a: Tag, b: Tag) -> Bool {
  every at in 0..10 { '0' <= a[at] <= '9' and a[at] == b[at] }
}

// The passenger hasn't given some digit, and the two bags' tags aren't alike in that place.
pub spec fn receipt_would_tell(told: Tag, a: Tag, b: Tag) -> Bool {
  any at in 0..10 { told[at] == '?' and a[at] != b[at] }
}

// Returns whether these could be two readings of one tag.
pub fn agree(a: Tag, b: Tag) -> Bool {
  claim result == digits_agree(a, b)

  for at in 0..size {
    if both_readable(a, b, at) and a[at] != b[at] { return false }
  }

  true
}

// Returns whether this tag has a readable digit that none of the others has in that place.
pub fn has_digit_of_its_own(tag: Tag, others: [Tag]) -> Bool {
  claim result == any at in 0..10 {
    tag[at] != '?' and every other in others { other[at] != tag[at] }
  }

  for at in 0..size {
    if tag[at] != unreadable and others.all(other => other[at] != tag[at]) { return true }
  }

  false
}

pub spec fn same_digits(a: Tag, b: Tag, from: Int, to: Int) -> Int {
  require 0 <= from <= to <= size

  range_list(from, to).count(at => '0' <= a[at] <= '9' and a[at] == b[at])
}

// Counts the positions in `from..to` at which both tags show the same digit.
pub fn shared_digits(a: Tag, b: Tag, from: Int, to: Int) -> Int {
  require 0 <= from <= to <= size
  claim 0 <= result <= to - from
  claim result == same_digits(a, b, from, to)
  claim (result == to - from) == every at in from..to { '0' <= a[at] <= '9' and a[at] == b[at] }
  claim if a == unknown or b == unknown { result == 0 }

  var count = 0
  for at in from..to {
    if both_readable(a, b, at) and a[at] == b[at] { count += 1 }
  }

  count
}
