// Who pays for a charge.
import ./input { Activity }
import ./units { Charge }

pub data Shares {
  turn: Charge = 0,
  refresh: Charge = 0,
  radio: Charge = 0,
  idle: Charge = 0,
  unknown: Charge = 0,
}

pub data Running { turn: Bool, refresh: Bool, radio: Bool }

pub spec fn sum_of(shares: Shares) -> Int {
  shares.turn + shares.refresh + shares.radio + shares.idle + shares.unknown
}

pub fn Shares.total(self) -> Charge { @turn + @refresh + @radio + @idle + @unknown }

pub fn Shares.plus(self, other: Shares) -> Shares {
  Shares {
    turn: @turn + other.turn,
    refresh: @refresh + other.refresh,
    radio: @radio + other.radio,
    idle: @idle + other.idle,
    unknown: @unknown + other.unknown,
  }
}

// A page turn encloses its refresh, so its own share is only what nothing else explains.
pub fn divide(charge: Charge, running: Running) -> Shares {
  claim sum_of(result) == charge and result.unknown == 0

  if running.refresh and running.radio {
    Shares { refresh: charge - charge / 2, radio: charge / 2 }
  } else if running.refresh {
    Shares { refresh: charge }
  } else if running.radio {
    Shares { radio: charge }
  } else if running.turn {
    Shares { turn: charge }
  } else {
    Shares { idle: charge }
  }
}

// What one run of an activity cost, given all that was drawn while it ran.
pub fn Shares.cost_of(self, activity: Activity) -> Charge {
  match activity {
    :turn => @total()
    :refresh => @refresh
    :radio => @radio
  }
}

test "a refresh and the radio split a charge, and the refresh takes the odd picocoulomb" {
  both = Running { turn: each(false, true), refresh: true, radio: true }
  expect divide(7, both) == Shares { refresh: 4, radio: 3 }
  expect divide(-7, both) == Shares { refresh: -4, radio: -3 }
}

test "a page turn pays only when nothing else is running" {
  expect divide(7, Running { turn: true, refresh: true, radio: false }) == Shares { refresh: 7 }
  expect divide(7, Running { turn: true, refresh: false, radio: true }) == Shares { radio: 7 }
  expect divide(7, Running { turn: true, refresh: false, radio: false }) == Shares { turn: 7 }
  expect divide(7, Running { turn: false, refresh: false, radio: false }) == Shares { idle: 7 }
}
