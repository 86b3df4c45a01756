import ./plane { distance, polar }

// Keeping the handles 10 mm apart leaves the tip 122 mm each way.
test "a knife at any angle can be carried, in steps, until its tip is anywhere on the table" (
  x: i8,
  y: i8,
  degrees: i16,
) {
  along = polar(F64(degrees).to_radians())
  target = point(F64(x), F64(y)) * (122.0 / 128.0)
  var knife = Knife { shape: :wedge, from: along * -115.0, to: along * 115.0, width: 10 }
  step = (target - knife.from) / 300.0
  for _ in 0..300 { knife = knife.carried(step) }
  expect distance(knife.from, target) < 1e-6
  expect distance(knife.to, within_reach(knife.to)) < 1e-6
  expect (knife.to - knife.from).dot(along) > 10.0 - 1e-6
  expect (knife.to - knife.from).cross(along).abs() < 1e-6
}
