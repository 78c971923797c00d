// Runs stars that are slow to settle, each in a plan from totals, for test/hard_stars.sh to check.

import parareal { Plan, Star }
import ../test/support/answers { converged }

fn main() {
  print_run("tremor", Star {}, nudge: 1e-8, places: 5)
  print_run("slow growth", Star { heat_exchange: 0.001 }, nudge: 1e-9, places: 4)
  print_run("little friction", Star { friction: 0.02 }, nudge: 0.01, places: 6)

  plan = Plan.from_totals(0.0, 31_415.9, fine_steps: 5_000_000, coarse_steps: 320_000)
  _ = parareal.integrate(plan, Star.nudged(0.01), doomed_star) catch failure {
    Console.print("doomed: {failure}")
  }

  _ = parareal.integrate_serially(plan, Star.nudged(0.01), doomed_star) catch failure {
    Console.print("doomed, serially: {failure}")
  }
}

fn print_run(name: Str, star: Star, nudge: F64, places: Size) {
  plan = Plan.from_totals(0.0, 31_415.9, fine_steps: 50_000_000, coarse_steps: 320_000)
  history = converged(parareal.integrate(plan, Star.nudged(nudge), (_, state) => star.rates(state)))
  radius = history.states[plan.slices][0].to_fixed(places)
  Console.print("{name}: last radius {radius}, rounds {history.rounds}")
}

fn doomed_star(time: F64, state: [F64; 3]) -> [F64; 3] {
  Star { friction: if time < 28_000.0 { 1.0 } else { -1000.0 } }.rates(state)
}
