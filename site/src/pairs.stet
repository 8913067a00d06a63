// Who flies with whom. Birds are known here by their perch, which is their place in the colony.

// Each perch has room for one partner, so no bird can have two.
pub type Pairs { pub readonly partners: List<Size?> }
  // A bird's partner is another bird, whose partner is that bird.
  claim every bird, partner in @partners {
    if partner is some(other) { other != bird and @partners.get(other) == some(some(bird)) }
  }
  // No two birds ever claim the same partner.
  claim every a, of_a in @partners {
    every b, of_b in @partners { a == b or of_a is none or of_a != of_b }
  }

pub fn Pairs.new(bird_count: Size) -> Pairs {
  claim result.partners.size == bird_count and result.partners.all(partner => partner is none)

  Pairs { partners: List.filled(bird_count, none) }
}

// Pairs two birds, who leave any partners that they had. Everyone else stays as they were.
pub fn Pairs.join(edit self, a: Size, b: Size) {
  require a < @partners.size and b < @partners.size and a != b
  claim @partners.size == old @partners.size and @partners[a] == b and @partners[b] == a
  claim every bird, before in old @partners {
    bird == a
      or bird == b
      or @partners[bird] == (if before == a or before == b { none } else { before })
  }

  @separate(a)
  @separate(b)
  @partners[a] = b
  @partners[b] = a
}

// Leaves a bird and its partner single. Everyone else stays as they were.
pub fn Pairs.separate(edit self, a: Size) {
  require a < @partners.size
  claim @partners.size == old @partners.size
  claim every bird, before in old @partners {
    @partners[bird] == (if bird == a or before == a { none } else { before })
  }

  partner = @partners[a] else return
  @partners[partner] = none
  @partners[a] = none
}

test "taking a new partner leaves the old one single" {
  var pairs = Pairs(5)
  pairs.join(0, 1)
  pairs.join(2, 3)
  pairs.join(1, 4)
  expect pairs.partners == [none, 4, 3, 2, 1]
  pairs.separate(3)
  expect pairs.partners == [none, 4, none, none, 1]
}
