test "a window gives its largest value, and asks for none more than twice" (
  values: List<u8>,
  steps: List<(u8, u8)>,
) {
  var window = Window(), first = 0, end = 0, asked = List.filled(values.size, 0)
  for (drops, adds) in steps {
    end = min(end + adds % 6, values.size)
    first = min(first + drops % 5, end)
    largest = window.slide(first, end, at => {
      asked[at] += 1
      values[at]
    })

    expect largest == (values[first..end].max() else 0)
  }

  expect asked.all(count => count <= 2)
}
