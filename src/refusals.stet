// The refusals that several routes share.
import error { Sentence }

pub fn before_contract(field: Sentence) -> error.Error {
  error.bad_request("{field} is before the contract's first day", code: "before_contract")
}

pub fn over_quota(things: Sentence) -> error.Error {
  error.conflict("the contract has no room for more {things}", code: "over_quota")
}
