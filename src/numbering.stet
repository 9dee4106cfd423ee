// Notices a boot that counts its pulses afresh. Its numbers would match pulses that the bench saw
// at some other time, so none of them may be paired.

// What the latest boot's pulses have shown so far.
type Stage = first_was_low | first_was_sound | judged

pub type Numbering {
  pub readonly last_paired: Int? = none,

  // If the latest pulse's pair skipped some of the bench's pulses, the first of those. Its number
  // may have been garbled upward, so a new boot's first is compared with this one instead.
  first_skipped: Int? = none,
  boot: Int? = none,  // of the latest pulse
  stage: Stage = :judged,

  // It stays until another boot is judged, so one garbled boot number doesn't lift it.
  refused_boot: Int? = none,
  recounts: List<Int> = [],  // the boots that were refused, until they're taken
}

pub fn Numbering.new() -> Numbering { Numbering {} }

// Takes each of the device's pulses in turn, and returns whether it may be paired.
pub fn Numbering.admit(edit self, boot: Int, number: Int) -> Bool {
  if replace(edit @boot, boot) != boot {
    is_low = is_used(number, @first_skipped else @last_paired)
    @stage = if is_low { :first_was_low } else { :first_was_sound }
  } else if @stage is not :judged {
    @judge(boot, has_recounted: @stage is :first_was_low and is_used(number, @last_paired))
  }

  @first_skipped = none
  @stage is not :first_was_low and @refused_boot != boot
}

fn is_used(number: Int, highest_used: Int?) -> Bool {
  highest_used is some(highest) and number <= highest
}

fn Numbering.judge(edit self, boot: Int, has_recounted: Bool) {
  @stage = :judged
  if @refused_boot == boot { return }
  @refused_boot = none
  if has_recounted {
    @refused_boot = boot
    @recounts.push(boot)
  }
}

// `oldest_waiting` is the lowest number that the bench had to offer.
pub fn Numbering.note_pair(edit self, number: Int, oldest_waiting: Int) {
  @last_paired = number
  @first_skipped = if oldest_waiting < number { oldest_waiting } else { none }
}

// Returns the boots that have been refused since the last call.
pub fn Numbering.take_recounts(edit self) -> List<Int> { replace(edit @recounts, []) }
