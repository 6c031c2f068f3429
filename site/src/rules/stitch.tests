test "a purl on the right side is hooked from the rear, or from the front of the turned work" {
  expect Stitch.hooked(3, :front, :right).kind == :knit
  expect Stitch.hooked(3, :rear, :right).kind == :purl
  expect Stitch.hooked(3, :front, :wrong).kind == :purl
  expect Stitch.hooked(3, :rear, :wrong).kind == :knit
}
