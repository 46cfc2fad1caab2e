test "after a key frame, each bias is what the parent leaves unexplained" (before: [u16; 3]) {
  var biases = before
  follow_line([60, 90, 0], [100, 201, 2], 2048, true, edit biases)
  expect biases == [10, 0x1_0000 - 10, 0xffff]
}

test "after any other frame, each bias gains half of its error, rounded toward 0" {
  // The errors are 0, 1, -1, 5, -5, 32,767, -32,768 and 4.
  var biases = [u16(100), 100, 100, 100, 100, 0, 0, 0xffff]
  follow_line([107, 108, 106, 112, 102, 0x8006, 0x8007, 10], [7; 8], 4096, false, edit biases)
  expect biases == [100, 100, 100, 102, 98, 0x3fff, 0xc000, 1]
}
