// Who pays for a charge.
import ./input { Activity }
import ./units { Charge }

pub data Shares {
  turn: Charge = 0,
  refresh: Charge = 0,
  radio: Charge = 0,
  idle: Charge = 0,
  unknown: Charge = 0,
}

// None means that the worker can't tell.
pub data Running { turn: Bool?, refresh: Bool?, radio: Bool? }

pub spec fn sum_of(shares: Shares) -> Int {
  shares.turn + shares.refresh + shares.radio + shares.idle + shares.unknown
}

pub spec fn share_of(shares: Shares, activity: Activity) -> Int {
  match activity {
    :turn => shares.turn
    :refresh => shares.refresh
    :radio => shares.radio
  }
}

pub fn Shares.total(self) -> Charge { @turn + @refresh + @radio + @idle + @unknown }

pub fn Shares.paid_by(self, activity: Activity) -> Charge {
  match activity {
    :turn => @turn
    :refresh => @refresh
    :radio => @radio
  }
}

pub fn Shares.plus(self, other: Shares) -> Shares {
  Shares {
    turn: @turn + other.turn,
    refresh: @refresh + other.refresh,
    radio: @radio + other.radio,
    idle: @idle + other.idle,
    unknown: @unknown + other.unknown,
  }
}

// Puts the activity's share back to what it was earlier, and calls the difference unknown. Returns
// that difference.
pub fn Shares.take_back(edit self, activity: Activity, earlier: Shares) -> Charge {
  moved = match activity {
    :turn => replace(edit @turn, earlier.turn) - earlier.turn
    :refresh => replace(edit @refresh, earlier.refresh) - earlier.refresh
    :radio => replace(edit @radio, earlier.radio) - earlier.radio
  }

  @unknown += moved
  moved
}

// A page turn encloses its refresh, so its own share is only what nothing else explains.
pub fn divide(charge: Charge, running: Running) -> Shares {
  claim sum_of(result) == charge
  claim if running.turn is not none and running.refresh is not none and running.radio is not none {
    result.unknown == 0
  }

  match (running.turn, running.refresh, running.radio) {
    (_, some(true), some(true)) => Shares { refresh: charge - charge / 2, radio: charge / 2 }
    (_, some(true), some(false)) => Shares { refresh: charge }
    (_, some(false), some(true)) => Shares { radio: charge }
    (some(true), some(false), some(false)) => Shares { turn: charge }
    (some(false), some(false), some(false)) => Shares { idle: charge }
    else => Shares { unknown: charge }
  }
}

// A page turn costs all that's drawn, so it doesn't matter who else is running.
pub fn Running.knows_cost_of(self, activity: Activity) -> Bool {
  activity is :turn or (@refresh is not none and @radio is not none)
}

// What one run of an activity cost, given all that was drawn while it ran.
pub fn Shares.cost_of(self, activity: Activity) -> Charge {
  match activity {
    :turn => @total()
    :refresh => @refresh
    :radio => @radio
  }
}

test "a refresh and the radio split a charge, and the refresh takes the odd picocoulomb" {
  both = Running { turn: each(false, true), refresh: true, radio: true }
  expect divide(7, both) == Shares { refresh: 4, radio: 3 }
  expect divide(-7, both) == Shares { refresh: -4, radio: -3 }
}

test "a page turn pays only when nothing else is running" {
  expect divide(7, Running { turn: true, refresh: true, radio: false }) == Shares { refresh: 7 }
  expect divide(7, Running { turn: true, refresh: false, radio: true }) == Shares { radio: 7 }
  expect divide(7, Running { turn: true, refresh: false, radio: false }) == Shares { turn: 7 }
  expect divide(7, Running { turn: false, refresh: false, radio: false }) == Shares { idle: 7 }
}

test "a charge is unknown if an activity that's in doubt could have to pay" {
  other = each(false, true)
  expect divide(7, Running { turn: true, refresh: other, radio: none }) == Shares { unknown: 7 }
  expect divide(7, Running { turn: true, refresh: none, radio: other }) == Shares { unknown: 7 }
  expect divide(7, Running { turn: none, refresh: false, radio: false }) == Shares { unknown: 7 }
  expect divide(7, Running { turn: none, refresh: true, radio: false }) == Shares { refresh: 7 }
}
