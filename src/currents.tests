import random
import ./samples { beach }

test "a sea has its harbor, an eddy and few outlets" (seed: u64) {
  var rng = random.new(seed)
  harbor = beach("E2", :east)
  sea = grow_sea(edit rng, 5, harbor, 2)
  expect sea.drift(harbor.patch) == :lands(harbor, 1)
  expect patches(5).count(patch => sea.drift(patch) is :circles) >= 4
  expect 2 <= patches(5).count(patch => sea.downstream(patch) is none) <= 3
}
