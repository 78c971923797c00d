// README.md's driven spring, from its plan to both readings.

import ../../parareal { Plan }
import ../support/answers { converged }

fn driven_spring(time: F64, state: [F64; 2]) -> [F64; 2] {
  [position, velocity] = state
  [velocity, (0.7 * time).cos() - position - 0.1 * velocity]
}

fn to_six_places(numbers: [F64]) -> Text { numbers.map(x => x.to_fixed(6)).join(", ") }

test "a driven spring has its known history, states and cycles" {
  plan = Plan.from_totals(0.0, 200.0, fine_steps: 20_000, coarse_steps: 1000)
  history = converged(parareal.integrate(plan, [1.0, 0.0], driven_spring))
  expect history.rounds == 3
  expect to_six_places(history.states[plan.slices]) == "-0.121767, -1.357169"

  states = parareal.states_at(plan, history.states, driven_spring, [100.3])
  expect to_six_places(states[0]) == "1.111181, -1.116127"

  cycles = parareal.find_cycles(plan, history.states, driven_spring, (_, y) => y[0], level: 0.0)
  expect cycles.size == 21

  last = cycles[20]
  expect to_six_places([last.rise_time, last.period, last.lowest, last.highest])
    == "186.446374, 8.976070, -1.942540, 1.942492"
  expect last.time_of_highest.to_fixed(4) == "188.6867"
}
