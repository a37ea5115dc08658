// The terms and steps for proving a decay, and for following each holder's choice through the drops
// within a span.

part of pricer

// Says that these are one contract now and at the end of a span, each with what `values` gave.
spec fn are_one_option(
  contract: Contract,
  now: Outcome<F64>,
  aged: Contract,
  later: Outcome<F64>,
) -> Bool {
  aged.style == contract.style
    and aged.right == contract.right
    and identical(aged.strike, contract.strike)
    and (if later is :ok(value) { is_sound_value(aged, value) })
    and if now is :ok(value) {
      contract.flaw() is none and is_sound_value(contract, value) and aged.spot <= contract.spot
    }
}

// A put only gains by a drop, so it keeps what exercising now pays. So does a call with no drop.
proof fn holding_keeps_gain(contract: Contract, aged: Contract, if_held: F64) {
  require contract.flaw() is none, 0.0 < aged.spot <= contract.spot
  require aged.style == contract.style, aged.right == contract.right
  require identical(aged.strike, contract.strike), is_sound_value(aged, if_held)
  claim if contract.style is :american and not is_falling_call(contract, aged) {
    if_held >= contracts.gain_now(contract)
  }

  prove contract.strike - aged.spot >= contract.strike - contract.spot

  // That difference is a put's gain.
  prove if contract.right is :put { contracts.gain_now(aged) >= contracts.gain_now(contract) }
}

spec fn is_open_to(choice: Choice, contract: Contract, aged: Contract) -> Bool {
  if choice is :held or contract.flaw() is not none { return true }
  is_falling_call(contract, aged)
    and if choice is :exercised(paid) { 0.0 <= paid <= contracts.gain_now(contract) }
}

spec fn are_open_to(choices: [Choice], options: [Option], aged: [Option]) -> Bool {
  choices.size == options.size and aged.size == options.size and every i in 0..options.size {
    is_open_to(choices[i], options[i].contract, aged[i].contract)
  }
}

spec fn are_falling_calls(holdings: [Holding], options: [Option], aged: [Option]) -> Bool {
  aged.size == options.size and every it in holdings {
    it.position < options.size
      and it.is_of(options[it.position].contract, aged[it.position].contract)
  }
}

spec fn Holding.is_of(self, call: Contract, aged: Contract) -> Bool {
  is_falling_call(call, aged) and if call.flaw() is none { @price <= call.spot }
}
