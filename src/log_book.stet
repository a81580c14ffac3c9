// What a captain can log, and the states that an entry goes through.
import json { Json }
import sql { Row }
import ./minutes { Span }
import ./terms { Cause }

pub table Kind | cause: Cause {
  breakdown    | :contractor
  passing_ship | :port
  rough_water  | :weather
}

pub Kind is Json
pub Kind is Row

pub type Status = pending | accepted | disputed | withdrawn
pub Status is Json
pub Status is Row

// A stoppage, with only what bears on the award.
pub data Entry { id: Int, kind: Kind, status: Status, span: Span }

// An engineer may change their mind either way, as when a breakdown comes to light later. Logging a
// breakdown stops the contractor's pay, so one can't be withdrawn until it's been disputed.
pub table may_become(kind: Kind, from: Status, to: Status) -> Bool {
  _                             | :pending or :disputed | :accepted  => true
  _                             | :pending or :accepted | :disputed  => true
  _                             | :disputed             | :withdrawn => true
  :passing_ship or :rough_water | :pending              | :withdrawn => true
  _                             | _                     | _          => false
}

// A stoppage that's withdrawn never comes back, and one that's accepted can't be taken back.
claim every kind: Kind, to: Status { not may_become(kind, :withdrawn, to) }
claim every kind: Kind { not may_become(kind, :accepted, :withdrawn) }

// A breakdown can't leave the record without an engineer's word.
claim every from: Status {
  may_become(:breakdown, from, :withdrawn) == (from == :disputed)
}
