// Notices a boot that counts its pulses afresh. Its numbers would match pulses that the bench saw
// at some other time, so none of them may be paired.

// What the latest boot's pulses have shown so far.
type Stage = first_was_low | first_was_sound | judged

pub type Numbering {
  pub readonly last_paired: Int = -1,

  // A boot's first number is low up to here. It's `last_paired`, except just after a pair that
  // skipped some of the bench's pulses, since that number may have been garbled upward.
  low_through: Int = -1,
  boot: Int? = none,  // of the latest pulse
  stage: Stage = :judged,

  // It stays until another boot is judged, so one garbled boot number doesn't lift it.
  refused_boot: Int? = none,
  unreported: List<Int> = [],
  pub readonly has_recount: Bool = false,  // in any boot so far
}

pub fn Numbering.new() -> Numbering { Numbering {} }

// Takes each of the device's pulses in turn, and returns whether it may be paired.
pub fn Numbering.admit(edit self, boot: Int, number: Int) -> Bool {
  if replace(edit @boot, boot) != boot {
    @stage = if number <= @low_through { :first_was_low } else { :first_was_sound }
  } else if @stage is not :judged {
    @judge(boot, has_recounted: @stage is :first_was_low and number <= @last_paired)
  }

  @low_through = @last_paired
  @stage is not :first_was_low and @refused_boot != boot
}

fn Numbering.judge(edit self, boot: Int, has_recounted: Bool) {
  @stage = :judged
  if @refused_boot == boot { return }
  @refused_boot = none
  if has_recounted {
    @refused_boot = boot
    @unreported.push(boot)
    @has_recount = true
  }
}

// `oldest_waiting` is the lowest number that the bench had to offer.
pub fn Numbering.note_pair(edit self, number: Int, oldest_waiting: Int) {
  @last_paired = number
  @low_through = oldest_waiting
}

// Returns the boots that have been refused since the last call.
pub fn Numbering.take_recounts(edit self) -> List<Int> { replace(edit @unreported, []) }
