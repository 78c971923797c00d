// Runs a model of two components with the scales that the arguments name, for test/refusals.sh. The
// model panics as soon as the time has moved, which shows whether a step was taken.

import parareal { Options, Plan }

fn main() {
  scales = Env.args().map(name => scale_named(name))
  plan = Plan.new(0.0, 4.0, 4, 2, 1)
  _ = parareal.integrate(plan, [1.0, 1.0], untouchable, Options { max_rounds: 0 }, scales)
}

fn untouchable(time: F64, state: [F64; 2]) -> [F64; 2] {
  if time > 0.0 { panic("a step was taken") }
  state
}

fn scale_named(name: Str) -> F64? {
  match name {
    "none" => none
    "infinity" => F64.infinity()
    "nan" => F64.nan()
    else => name.to_float() else panic("that isn't a number")
  }
}
