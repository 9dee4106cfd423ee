// Microseconds on the bench's clock or the device's. The range is 285 years, so it holds Unix time.
pub type Time = Int where 0 <= it <= 1 << 53

// Microamps. A current is negative while the battery charges, or when noise dips below zero.
pub type Current = i32

// Picocoulombs. One is a microamp for a microsecond, so a reading's charge needs no rounding.
pub type Charge = i128
