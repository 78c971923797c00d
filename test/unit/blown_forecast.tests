// A forecast that blows up in a few slices costs a few rounds, wherever those slices are.

import ../../parareal { History, Plan }
import ../support/answers { converged, largest_gap }

const slices = 48

type Slice = Int where 0 <= it < slices
type Component = Int where 0 <= it <= 1

table BadRate | value: F64 {
  nan         | F64.nan()
  rising      | F64.infinity()
  falling     | -F64.infinity()
}

// The model gives a bad rate an eighth of the way through this slice. The coarse steps ask about
// that time, and the fine steps don't.
data Trap { slice: Slice, component: Component, rate: BadRate }

fn driven_spring(traps: [Trap], time: F64, state: [F64; 2]) -> [F64; 2] {
  var rates = [state[1], 0.1 * time - state[0] - 0.1 * state[1]]
  for trap in traps {
    if time == F64(trap.slice) + 0.125 { rates[trap.component] = trap.rate.value }
  }

  rates
}

fn plan() -> Plan { Plan.new(0.0, F64(slices), slices, 15, 4) }

fn history_with(traps: [Trap]) -> History<2> {
  converged(parareal.integrate(plan(), [1.0, 0.0], (t, y) => driven_spring(traps, t, y)))
}

test "each slice that the forecast can't cross costs at most two rounds" (traps: List<Trap>) {
  history = history_with(traps)
  trapped_slices = Set.of(traps.map(trap => trap.slice)).size
  expect history.rounds <= history_with([]).rounds + 2 * trapped_slices

  serial = parareal.integrate_serially(plan(), [1.0, 0.0], (t, y) => driven_spring(traps, t, y))
  expect largest_gap(history.states, serial) < 1e-8
}
