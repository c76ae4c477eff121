// Records the bytes that the search reads, so that it can spell out its example at the end.
//
// The search keeps millions of trails, so each is only the position of a link, which has its last
// byte and leads to the one before. Nearly all are one byte long. So the first 256 links are one
// for each byte, and such a trail needs no link of its own.

// Some bytes in a row. Whoever keeps a trail knows how many, since nothing marks its first link.
pub type Trail { link: u32 }

// Stands where there are no bytes yet, so its link is never read.
pub const empty_trail = Trail { link: 0 }

// Returns the trail of just this byte.
pub fn Trail.of(byte: u8) -> Trail { Trail { link: byte } }

// Returns the byte of a trail that came from `Trail.of`.
pub fn Trail.only_byte(self) -> u8 { u8(@link) }

data Link { byte: u8, before: Trail }

pub type Trails { links: List<Link> }

pub fn Trails.new() -> Trails {
  Trails { links: List.filled_by(256, byte => Link { byte: u8(byte), before: empty_trail }) }
}

// Returns a trail that has one more byte than `before`, which stays as it is.
pub fn Trails.add(edit self, before: Trail, byte: u8) -> Trail {
  @links.push(Link { byte, before })
  Trail { link: u32(@links.size - 1) }
}

// Appends the bytes of a trail that has `size` of them, from its last to its first.
pub fn Trails.spell_backward(self, trail: Trail, size: u32, edit bytes: List<u8>) {
  claim bytes.size == old bytes.size + size

  var rest = trail
  for _ in 0..size {
    link = @links[rest.link]
    bytes.push(link.byte)
    rest = link.before
  }
}
