// These are the powers of x that a QR code's tables list, since it uses the same field.
test "the powers of x, which go through every byte but 0" {
  var powers: List<u8> = [1]
  for i in 0..255 { powers.push(times(powers[i], 2)) }
  expect powers[7..15] == [128, 29, 58, 116, 232, 205, 135, 19]
  expect powers[255] == 1 and Set.of(powers).size == 255
  for i in 0..255 {
    expect inverse(powers[i]) == powers[255 - i]
    for j in 0..255 { expect times(powers[i], powers[j]) == powers[(i + j) % 255] }
  }
}
