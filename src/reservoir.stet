// A uniform random sample of items that arrive one at a time.
import random

pub type Reservoir<T> { pub readonly items: List<T>, capacity: Int, seen: Size, rng: random.Rng }

pub fn Reservoir.new(capacity: Int, seed: u64) -> Reservoir<T> {
  Reservoir { items: [], capacity, seen: 0, rng: random.new(seed) }
}

// `make` is only called if the item is kept.
pub fn Reservoir.offer(edit self, make: fn() -> T) {
  @seen += 1
  if @items.size < @capacity { return @items.push(make()) }
  slot = @rng.below(@seen)
  if slot < @capacity { @items[slot] = make() }
}

test "every item is about as likely to be kept" {
  var times_kept = [0; 10]
  for seed in 0..2000 {
    var sample = Reservoir<Int>.new(3, u64(seed))
    for item in 0..10 { sample.offer(() => item) }
    expect Set.of(sample.items).size == 3
    for item in sample.items { times_kept[item] += 1 }
  }

  expect times_kept.all(times => 540 <= times <= 660)  // That's three standard deviations.
}
