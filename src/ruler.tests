import random
import ./distance

fn words_of(choices: [u8]) -> List<Text> { choices.map(choice => "{choice % 3}") }

test "it agrees with the proved distance" (ours: List<u8>, theirs: List<u8>) {
  (a, b) = (words_of(ours), words_of(theirs))
  expect Ruler(a).edits_to(b) == distance.between(a, b)
}

test "it agrees on sentences that fill several blocks, whether they're near or far" (seed: u64) {
  var rng = random.new(seed)
  vocabulary = [1, 2, 5, 100][rng.below(4)]
  a = List.filled_by([63, 64, 65, 128, 129, 200][rng.below(6)], _ => "{rng.below(vocabulary)}")
  var b = copy a
  for _ in 0..rng.below(a.size) {
    if rng.chance(0.5) { b.remove(rng.below(b.size)) }
    if rng.chance(0.5) { b.insert(rng.below(b.size + 1), "{rng.below(vocabulary)}") }
  }

  expect Ruler(a).edits_to(b) == distance.between(a, b)
}
