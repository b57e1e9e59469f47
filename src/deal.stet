// The one rule for dividing lemonade: deal it out a unit at a time, from left to right. It splits
// an overflow between its ways down, and it levels a pool across its squares.

// How many units each place has been dealt, from left to right.
pub type Deal { pub readonly shares: List<Int> }
  claim @shares.size >= 1 and every share in @shares { share >= 0 }
  // The shares are as even as whole units allow, and the odd ones are on the left.
  claim every right in 0..@shares.size {
    every left in 0..right { @shares[right] <= @shares[left] <= @shares[right] + 1 }
  }

pub fn Deal.new(places: Size) -> Deal {
  require places >= 1
  claim result.shares.size == places and result.shares.all(share => share == 0)
  claim result.shares.sum() == 0

  Deal { shares: List.filled(places, 0) }
}

// Deals one unit, and returns the place that gets it.
pub fn Deal.next(edit self) -> Size {
  // The places take turns, from the left.
  claim result == (old @shares).sum() % @shares.size
  claim @shares.sum() == (old @shares).sum() + 1
  claim @shares.size == old @shares.size and result < @shares.size
  claim every place in 0..@shares.size {
    @shares[place] == (old @shares)[place] + if place == result { 1 } else { 0 }
  }

  place = @shares.find_where(share => share < @shares[0]) else 0
  spec rounds = @shares[@shares.size - 1]
  prove @shares[..place].sum() == place * (rounds + 1)
  prove @shares[place..].sum() == (@shares.size - place) * rounds
  @shares[place] += 1
  place
}

pub fn Deal.smallest_share(self) -> Int {
  claim @shares.has(result) and every share in @shares { result <= share }

  @shares[@shares.size - 1]
}

test "two ways get half each, and the odd unit goes left" {
  units = each(0..10)
  var deal = Deal.new(2)
  for _ in 0..units { _ = deal.next() }
  expect deal.shares == [(units + 1) / 2, units / 2]
}

test "more ways take turns from the left" {
  var deal = Deal.new(3), places = List<Int>()
  for _ in 0..7 { places.push(deal.next()) }
  expect places == [0, 1, 2, 0, 1, 2, 0] and deal.smallest_share() == 2
}
