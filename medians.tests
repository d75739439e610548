test "running medians match sorting each window" (numbers: List<u8>, size: u8) {
  values = numbers.map(n => F64(n % 16))
  radius = Int(size % 5)
  width = min(2 * radius + 1, values.size)
  expect running_medians(values, radius) == List.filled_by(values.size, i => {
    start = (i - radius).clamp(0, values.size - width)
    values[start..start + width].sorted()[width / 2]
  })
}
