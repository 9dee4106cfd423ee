pub const end_of_time = 1 << 53  // This is 285 years, so Unix time fits.

// Microseconds on the bench's clock or the device's.
pub type Time = Int where 0 <= it <= end_of_time

// Microamps. A current is negative while the battery charges, or when noise dips below zero.
pub type Current = i32

// Picocoulombs. One is a microamp for a microsecond, so a reading's charge needs no rounding.
pub type Charge = i128
