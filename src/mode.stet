// The twelve permission bits of a file or a folder.

pub type Mode = Int where 0 <= it <= 0o7777

pub const set_id_bits = 0o6000
pub const sticky_bit = 0o1000
pub const execute_bits = 0o111

// The rights of the group and others.
pub const shared_rights = 0o077

// The rest: the owner's rights, and the special bits.
pub const owners_part = 0o7700

// The rights that give a secret away, as they let everyone read or write it.
pub const public_read_write = 0o006

// Whether it gives the group and others nothing.
pub fn is_private(mode: Mode) -> Bool { (mode & shared_rights) == 0 }

pub fn octal(mode: Mode) -> Text { mode.to_radix(8, 4) }

pub fn from_octal(digits: [u8]) -> Mode? { Mode.of(try digits.parse_digits(8)) }

// Whether `narrow` allows nothing that `wide` doesn't. The sticky bit takes a right away.
pub spec fn is_within(narrow: Mode, wide: Mode) -> Bool {
  (narrow & ~wide & 0o6777) == 0 and (wide & ~narrow & 0o1000) == 0
}

// Whether `narrow` gives the group and others just some of the rights that `wide` gives them.
pub spec fn admits_fewer(narrow: Mode, wide: Mode) -> Bool {
  (narrow & ~wide & 0o077) == 0 and (wide & ~narrow & 0o077) != 0
}

// Ranks modes from the most private upward. What weighs most is that anyone may write, then a
// file's set-ID bits, everyone's other rights, the group's, a missing sticky bit and the owner's
// rights. A folder's set-ID bits let nobody in, so they come last.
pub fn exposure(mode: Mode, is_folder: Bool) -> Int {
  ((mode & 0o002) << 15)
    | (if is_folder { (mode & 0o6000) >> 10 } else { (mode & 0o6000) << 4 })
    | ((mode & 0o005) << 10)
    | ((mode & 0o070) << 3)
    | ((~mode & 0o1000) >> 4)
    | ((mode & 0o700) >> 4)
}

// Taking a right away always makes a mode more private.
pub proof fn fewer_rights_rank_lower(narrow: Mode, wide: Mode, is_folder: Bool) {
  claim if is_within(narrow, wide) and narrow != wide {
    exposure(narrow, is_folder) < exposure(wide, is_folder)
  }
}

expect is_private(0o4700) and not is_private(each(0o610, 0o601))
expect octal(0o644) == "0644"
expect from_octal("2775") == 0o2775
expect from_octal("10000") is none
expect from_octal("8") is none
expect exposure(0o660, false) < exposure(0o604, false)
expect exposure(0o1777, false) < exposure(0o777, false)
expect exposure(0o4755, false) < exposure(0o777, false)
expect exposure(0o755, false) < exposure(0o2770, false)
expect exposure(0o2770, true) < exposure(0o755, true)
