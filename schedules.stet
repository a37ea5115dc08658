// Works out which of a contract's cash dividends count in its tree, and what they're worth. It also
// *ages* a contract, which gives it as it will be after a span of time, once some of them have
// gone.

import ./contracts { Contract, Dividend }
import ./grids { TreeSteps }

// A time that's this much of a step past a step's time is still on that step.
const leeway = 1e-6

// The dividends that count. Only this module says which those are, and the others only check a
// caller's list for flaws or skip one that's empty. So its order and the dividends that it has to
// spare can't show in a result.
pub type Schedule {
  pub readonly drops: List<Drop> = [],  // The latest is first.
  pub readonly interest: F64 = 0.0,     // The rate × one step's time.
}

// A step at which some dividends have just gone, and what they and all later ones are worth now.
pub data Drop { step: Size, worth: F64 }

pub fn Schedule.of(contract: Contract, steps: TreeSteps) -> Schedule {
  if contract.dividends.is_empty() { return Schedule {} }

  var drops = List<Drop>(), worth = 0.0
  each_total(contract, steps, total => {
    worth += total.worth_at(contract.rate)
    if drops.last() is some(later) and later.step == total.step { _ = drops.pop() }
    drops.push(Drop { step: total.step, worth })
  })

  Schedule { drops, interest: contract.rate * (contract.years / F64(steps)) }
}

// Returns true if the contract's schedule isn't empty, without building it.
pub fn any_counts(contract: Contract, steps: TreeSteps) -> Bool {
  contract.dividends.any(dividend => Payment.of(dividend, contract, steps) is not none)
}

// Returns how fast the dividends' worth falls as the rate rises past `rate`.
pub fn rate_risk(contract: Contract, steps: TreeSteps, rate: F64) -> F64 {
  var risk = 0.0
  each_total(contract, steps, total => { risk += total.worth_at(rate) * total.years })
  risk
}

// Returns the contract as it will be at the end of a span, when it may have no time left. Each
// dividend that counts now either still counts then, or has gone and come out of the spot.
pub fn aged(contract: Contract, span: F64, steps: TreeSteps) -> Contract {
  // Apart from the time, nothing changes that a dividend doesn't.
  claim identical(result, Contract {
    ..contract,
    spot: result.spot,
    years: contract.years - span,
    dividends: result.dividends,
  })

  claim if contract.dividends.is_empty() and contract.spot > 0.0 {
    result.spot == contract.spot and result.dividends.is_empty()
  }

  claim if contract.spot.is_finite() { result.spot <= contract.spot }

  var dividends = List<Dividend>(), gone = 0.0
  for payment in reverse counted(contract, steps) {
    invariant gone >= 0.0

    if payment.outlasts(span, contract, steps) {
      // Shorter steps have less leeway, so one that's just after expiry is discounted back to it.
      years = min(payment.years, contract.years)
      amount = payment.amount * (-contract.rate * (payment.years - years)).exp()
      dividends.push(Dividend { years: years - span, amount })
    } else {
      gone += payment.amount
    }
  }

  Contract { ..contract, spot: contract.spot - gone, years: contract.years - span, dividends }
}

// Returns the times at which the share falls within a span, from the earliest.
pub fn drop_times(contract: Contract, span: F64, steps: TreeSteps) -> List<F64> {
  var times = counted(contract, steps)
    .filter(payment => not payment.outlasts(span, contract, steps))
    .map(payment => min(payment.years, span))
  times.dedup()
  times
}

type Payment { step: Size, years: F64, amount: F64 }

// Returns none if the dividend doesn't count.
inline fn Payment.of(dividend: Dividend, contract: Contract, steps: TreeSteps) -> Payment? {
  Dividend { years, amount } = dividend
  if not (amount > 0.0) { return none }
  Payment { step: try step_of(years / contract.years, steps), years, amount }
}

fn Payment.worth_at(self, rate: F64) -> F64 { @amount * (-rate * @years).exp() }

// Returns true if it still counts in the contract's tree at the end of a span.
fn Payment.outlasts(self, span: F64, contract: Contract, steps: TreeSteps) -> Bool {
  left = contract.years - span
  left > 0.0 and step_of((min(@years, contract.years) - span) / left, steps) is not none
}

// Shows `visit` what's paid at each time, from the latest. Amounts at the same time are added up,
// from the smallest, before anything discounts them.
inline fn each_total(contract: Contract, steps: TreeSteps, visit: fn(Payment)) {
  var amount = 0.0
  payments = counted(contract, steps)
  for i, payment in reverse payments {
    amount += payment.amount
    if i > 0 and payments[i - 1].years == payment.years { continue }
    visit(Payment { ..payment, amount })
    amount = 0.0
  }
}

// Returns the dividends that count, from the earliest. Amounts break ties, since the order of a sum
// shows in its last bit.
fn counted(contract: Contract, steps: TreeSteps) -> List<Payment> {
  claim every payment in result { payment.amount > 0.0 }

  var payments = List<Payment>()
  for dividend in contract.dividends {
    if Payment.of(dividend, contract, steps) is some(payment) { payments.push(payment) }
  }

  payments.sort_by(payment => (payment.years, -payment.amount))
  payments
}

// Returns the first step that's at or after a share of the option's life, unless that's now or
// after expiry.
fn step_of(share: F64, steps: TreeSteps) -> Size? {
  (share * F64(steps) - leeway).ceil().to_int(1, steps)
}

pub fn Schedule.is_empty(self) -> Bool { @drops.is_empty() }

pub fn Schedule.drops_by(self, step: Size) -> Bool { @drops.last() is some(it) and it.step <= step }

// What all the dividends are worth now.
pub fn Schedule.worth(self) -> F64 { @drops.last()?.worth else 0.0 }

// What the dividends that haven't gone at a step are worth now.
pub fn Schedule.worth_after(self, step: Int) -> F64 {
  @drops[..@drops.partition_point(drop => drop.step > step)].last()?.worth else 0.0
}

// What they're worth at that step.
pub fn Schedule.due_at(self, step: Size) -> F64 {
  @worth_after(step) * (@interest * F64(step)).exp()
}

// The interest that all the dividends earn in the two steps after this one.
pub fn Schedule.gain_over_two(self, step: Int) -> F64 {
  @worth() * (@interest * F64(step)).exp() * (2.0 * @interest).expm1()
}

// The dividends that haven't gone are never worth as much as this, even once they're rounded, at
// any step from two before now.
pub fn Schedule.most_due(self, steps: Size) -> F64 {
  1.001 * @worth() * max(@interest * F64(steps), -2.0 * @interest).exp()
}
