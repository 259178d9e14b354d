// Plans a morning in a print shop. Times are in minutes.

import flowshop { Job, Shop, Stage }

// The kinds of job, by their ink.
const black = 0
const color = 1

fn main() {
  stages = [
    Stage { name: "plates" },

    // The rack by the press holds one set of plates. Washing out color takes longer than black.
    Stage { name: "press", room_before: 1, changeovers: [[0, 10], [25, 0]], setups: [5, 15] },

    // There's nowhere to stack printed sheets.
    Stage { name: "bindery", room_before: 0 },
  ]

  jobs = [
    Job { name: "Catalog", times: [30, 45, 40], kind: color },
    Job { name: "Forms", times: [5, 20, 10], kind: black },
    Job { name: "Posters", times: [15, 25, 5], kind: color },
    Job { name: "Manual", times: [20, 35, 65], kind: black },

    // The varnish has to be cut before it sets.
    Job { name: "Menus", times: [10, 15, 20], kind: color, can_wait: false },
    Job { name: "Tickets", times: [5, 10, 25], kind: black },
  ]

  shop = Shop(stages, jobs)
  plan = flowshop.plan(shop)
  Console.print(flowshop.report(shop, plan.timetable))
  Console.print("As listed, the jobs would finish at {plan.supplied_finish}.")
}
