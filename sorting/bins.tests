const north = 1
const south = 2
const hills = 3
const ann = 4
const bo = 5
const cy = 6

// North has Ann and the hills, which have Bo. South has Cy.
fn sample() -> Hierarchy {
  var hierarchy = Hierarchy.new()
  for parent in [review, review, north, north, hills, south] { _ = hierarchy.add(parent) }
  hierarchy
}

test "the common bin is the lowest one above both" {
  expect sample().common_bin(ann, ann) == ann
  expect sample().common_bin(ann, bo) == north
  expect sample().common_bin(bo, hills) == hills
  expect sample().common_bin(bo, cy) == review
}

test "readings agree exactly only while they all go to one bin" {
  expect sample().join(:no_reading, :no_reading) == :no_reading
  expect sample().join(:no_reading, :exactly(ann)) == :exactly(ann)
  expect sample().join(:exactly(ann), :exactly(ann)) == :exactly(ann)
  expect sample().join(:exactly(ann), :exactly(north)) == :split_under(north)
  expect sample().join(:split_under(north), :exactly(north)) == :split_under(north)
  expect sample().join(:split_under(hills), :exactly(cy)) == :split_under(review)
}

test "levels are counted down to the deepest bin" {
  expect [review, north, ann, bo].map(bin => sample().levels_below(bin)) == [3, 2, 1, 0]
}
