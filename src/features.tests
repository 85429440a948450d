// A comparison on made-up cases would still pass if the cases were tame. So tests also count how
// often the cases have each feature that's easy to get wrong.

// A feature's name, and whether one case has it.
pub type Feature = (Text, Bool)

// `features_of` makes up one or more cases from a seed, and lists every feature for each of them.
pub fn expect_each_often(features_of: fn(Int) -> List<Feature>) {
  var counts = Map<Text, Int>()
  for seed in 0..300 {
    for (name, is_there) in features_of(seed) { counts.get_or_insert(name, 0) += Int(is_there) }
  }

  expect not counts.is_empty()
  expect counts.filter((_, count) => count < 15).is_empty()
}
