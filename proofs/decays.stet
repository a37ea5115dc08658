// The terms for following each holder's choice through the drops within a span.

part of pricer

spec fn is_open_to(choice: Choice, contract: Contract, aged: Contract) -> Bool {
  if choice is :held or contract.flaw() is not none { return true }
  is_falling_call(contract, aged)
    and if choice is :exercised(paid) { 0.0 <= paid <= contracts.gain_now(contract) }
}

spec fn are_open_to(choices: [Choice], options: [Option], aged: [Option]) -> Bool {
  choices.size == options.size and aged.size == options.size and every i in 0..options.size {
    is_open_to(choices[i], options[i].contract, aged[i].contract)
  }
}

spec fn are_falling_calls(holdings: [Holding], options: [Option], aged: [Option]) -> Bool {
  aged.size == options.size and every it in holdings {
    it.position < options.size
      and is_falling_call(options[it.position].contract, aged[it.position].contract)
  }
}
