// Compares how long two plans take, which doesn't depend on how fast the machine is.

import flowshop { Options, Plan, Shop }

pub data TooSlow { what: Text }

// Returns the shop's plan, or fails if that takes more than `ratio` times as long as the simpler
// shop's. A busy machine can slow down any one run, so there are three tries.
pub fn plan_in_time(what: Str, shop: Shop, simpler: Shop, ratio: Int, options: Options) -> Plan {
  for _ in 0..3 {
    (_, usual) = timed_plan(simpler, options)
    (chosen, time) = timed_plan(shop, options)
    Console.print("{what}: {time}, and {usual} for the simpler shop")
    if time <= usual * ratio { return chosen }
  }

  fail TooSlow { what }
}

fn timed_plan(shop: Shop, options: Options) -> (Plan, Duration) {
  began = Clock.monotonic()
  chosen = flowshop.plan(shop, options)
  (chosen, Clock.monotonic() - began)
}
