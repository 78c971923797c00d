// Runs a pulsation that's faint for part of its 5,000 cycles, for test/faint_pulsations.sh to
// check. The arguments are its name and the total of coarse steps.

import parareal { Plan }
import ../test/support/answers { converged, largest_gap }

type State = [F64; 2]

fn main() {
  [name, total] = Env.args() else panic("give a name and a total of coarse steps")
  coarse_steps = total.to_int() else panic("the total isn't a whole number")
  plan = Plan.from_totals(0.0, 31_415.9, fine_steps: 50_000_000, coarse_steps)

  match name {
    "revived" => print_end(plan, [0.1, 0.0], revived, places: 6)
    "tremor" => print_end(plan, [1.0 + 1e-10, 1.0], tremor, places: 4)
    "dying" => print_dying_cycles(plan)
    else => panic("there's no such pulsation")
  }
}

fn print_dying_cycles(plan: Plan) {
  states = converged(parareal.integrate(plan, [1.0, 0.0], dying)).states
  cycles = parareal.find_cycles(plan, states, dying, (_, state) => state[0], level: 0.0)
  far_off = cycles.count(cycle => not ((cycle.period - 6.2832).abs() <= 0.06))
  Console.print("{cycles.size} cycles, {far_off} far off")
}

fn print_end(
  plan: Plan,
  start: State,
  rates: pure fn(F64, State) -> State uses nothing,
  places: Size,
) {
  states = converged(parareal.integrate(plan, start, rates)).states
  gap = largest_gap(states, parareal.integrate_serially(plan, start, rates))
  verdict = if gap <= 1e-6 { "near" } else { "far from" }
  Console.print("ends at {states[plan.slices][0].to_fixed(places)}, {verdict} serial")
}

// Dies down to almost nothing, and then grows again.
fn revived(time: F64, state: State) -> State {
  oscillator(state[0], state[1], growth: if time < 5000.0 { -0.02 } else { 0.004 })
}

// Grows from a tremor on a large value.
fn tremor(_time: F64, state: State) -> State {
  oscillator(state[0] - 1.0, state[1] - 1.0, growth: 0.002)
}

fn oscillator(x: F64, v: F64, growth: F64) -> State { [v, growth * v - x - v * v * v] }

fn dying(_time: F64, state: State) -> State {
  [x, v] = state
  [v, -x - 0.004 * v]
}
