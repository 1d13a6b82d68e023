import random

fn random_box(edit rng: random.Rng) -> Bounds {
  west = rng.between(-20, 20)
  south = rng.between(-20, 20)
  Bounds { west, south, east: west + rng.below(9), north: south + rng.below(9) }
}

test "the tree finds what a look at every box finds" (seed: u64, count: u8) {
  var rng = random.new(seed)
  boxes = List.filled_by(count, _ => random_box(edit rng))
  tree = BoxTree(boxes)
  for _ in 0..10 {
    wanted = random_box(edit rng)
    expected = List.filled_by(count, id => id).filter(id => boxes[id].meets(wanted))
    expect tree.meeting(wanted).sorted() == expected
  }
}
