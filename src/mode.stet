// The twelve permission bits of a file or a folder.

pub type Mode = Int where 0 <= it <= 0o7777

pub const set_id_bits = 0o6000
pub const sticky_bit = 0o1000
pub const execute_bits = 0o111

pub fn octal(mode: Mode) -> Text { mode.to_radix(8, 4) }

pub fn from_octal(digits: [u8]) -> Mode? { Mode.of(try digits.parse_digits(8)) }

// Whether `narrow` allows nothing that `wide` doesn't. The sticky bit takes a right away.
pub spec fn is_within(narrow: Mode, wide: Mode) -> Bool {
  (narrow & ~wide & 0o6777) == 0 and (wide & ~narrow & 0o1000) == 0
}

// Whether `narrow` gives the group and others just some of the rights that `wide` gives them.
pub spec fn admits_fewer(narrow: Mode, wide: Mode) -> Bool {
  (narrow & ~wide & 0o077) == 0 and (wide & ~narrow & 0o077) != 0
}

// Ranks modes from the most private upward. What weighs most is that anyone may write, then the
// set-ID bits, everyone's other rights, the group's, a missing sticky bit and the owner's rights.
pub fn exposure(mode: Mode) -> Int {
  ((mode & 0o002) << 13)
    | ((mode & 0o6000) << 2)
    | ((mode & 0o005) << 8)
    | ((mode & 0o070) << 1)
    | ((~mode & 0o1000) >> 6)
    | ((mode & 0o700) >> 6)
}

// Taking a right away always makes a mode more private.
pub proof fn fewer_rights_rank_lower(narrow: Mode, wide: Mode) {
  claim if is_within(narrow, wide) and narrow != wide { exposure(narrow) < exposure(wide) }
}

expect octal(0o644) == "0644"
expect from_octal("2775") == 0o2775
expect from_octal("10000") is none
expect from_octal("8") is none
expect exposure(0o660) < exposure(0o604)
expect exposure(0o1777) < exposure(0o777)
expect exposure(0o4755) < exposure(0o777)
