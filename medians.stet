// Takes the median of a window that slides along a list.

// Returns the median of each value and the `radius` values on each side of it. Near an end the
// window stays whole, and stops moving.
pub fn running_medians(values: [F64], radius: Size) -> List<F64> {
  width = min(2 * radius + 1, values.size)
  var window = values[..width].sorted(), next = width
  List.filled_by(values.size, i => {
    if i > radius and next < values.size {
      replace_in_order(edit window, values[next - width], values[next])
      next += 1
    }

    window[width / 2]
  })
}

fn replace_in_order(edit window: [F64], leaving: F64, arriving: F64) {
  var at = window.count(value => value < leaving)
  while at > 0 and window[at - 1] > arriving {
    window[at] = window[at - 1]
    at -= 1
  }

  while at + 1 < window.size and window[at + 1] < arriving {
    window[at] = window[at + 1]
    at += 1
  }

  window[at] = arriving
}
