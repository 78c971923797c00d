// What's proved besides the claims on the package's own functions: the promises in promises/, and
// the extra sizes of model below. None of this is built.
//
// A generic function is proved for any model with 1, 3 or 16 components. To prove the claims of a
// run and its readings for your own size, copy `run_25_components` and `read_25_components`, and
// put that size in place of each 25.

part promises/plans, promises/readings, promises/runs
part promises/proofs/readings, promises/proofs/runs

import ./engine/method { Problem }
import ./engine/trace as traces { Trace }
import ./engine/trace_method { Curve }
import ./parareal {
  Cycle, History, NotFinite, Options, Outcome, Plan, PlanError, PointNotFinite, StateNotFinite,
  TimeOutside,
}

// This size is too large for sixteen lanes, so it takes its steps in eight joined ones.
pub fn run_6_components(
  plan: Plan,
  start: [F64; 6],
  rates: pure fn(F64, [F64; 6]) -> [F64; 6] uses nothing,
  options: Options,
  scales: [F64?],
) -> Outcome<6> fails NotFinite {
  _ = parareal.integrate_serially(plan, start, rates)
  parareal.integrate(plan, start, rates, options, scales)
}

// This size is too large for any lanes.
pub fn run_25_components(
  plan: Plan,
  start: [F64; 25],
  rates: pure fn(F64, [F64; 25]) -> [F64; 25] uses nothing,
  options: Options,
  scales: [F64?],
) -> Outcome<25> fails NotFinite {
  _ = parareal.integrate_serially(plan, start, rates)
  parareal.integrate(plan, start, rates, options, scales)
}

// A reading uses no lanes, so its only other way is the large model's.
pub fn read_25_components(
  plan: Plan,
  states: [[F64; 25]],
  rates: pure fn(F64, [F64; 25]) -> [F64; 25] uses nothing,
  times: [F64],
  quantity: pure fn(F64, [F64; 25]) -> F64 uses nothing,
  level: F64,
) -> List<[F64; 25]> fails PointNotFinite | TimeOutside | StateNotFinite {
  _ = parareal.find_cycles(plan, states, rates, quantity, level)
  parareal.states_at(plan, states, rates, times)
}
