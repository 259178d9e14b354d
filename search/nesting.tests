import ../core/shop { Job, Stage }
import ../tests/samples { with_rush }

// The changeover after the first job holds the next three together, until they're alone.
fn nested_shop() -> Shop {
  rows = [(0, 0), (1, 20), (1, 20), (1, 40), (1, 1000)]
  jobs = rows.map(((kind, ready)) => Job { name: "job", times: [5], kind, ready })
  Shop([Stage { name: "press", changeovers: [[0, 50], [50, 0]] }], jobs)
}

test "groups are found level by level, and listed from the inside out" {
  shop = nested_shop()
  levels = find_levels(shop, shop.listed_order())
  expect levels.map(spans => spans.map(span => (span.from, span.to)))
    == [[(0, 1), (1, 4), (4, 5)], [(1, 3), (3, 4)]]

  groups = innermost_first(levels, proof_only(5))
  expect groups.map(group => (group.span.from, group.span.to, group.depth))
    == [(1, 3, 0), (1, 4, 1)]
}

test "nothing splits where a rush job would be in a later group than an ordinary job" {
  (marked, level_count) = each(([0, 2], 2), ([0, 3], 1), ([0, 4], 0))
  shop = with_rush(nested_shop(), marked)
  expect find_levels(shop, shop.listed_order()).size == level_count
}
