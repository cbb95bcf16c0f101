// The stripes that are waiting for repair. There's a queue for each margin, in order of stripe.
import bitset { BitSet }

pub type Queue { stripes: BitSet = BitSet.new(), pub readonly size: Size = 0 }

pub fn Queue.new() -> Queue { Queue {} }

pub fn Queue.add(edit self, stripe: Size) {
  require not @stripes.has(stripe)

  @stripes.add(stripe)
  @size += 1
}

pub fn Queue.remove(edit self, stripe: Size) {
  require @stripes.has(stripe)

  @stripes.remove(stripe)
  @size -= 1
}

pub fn Queue.first_from(self, start: Size) -> Size? { @stripes.first_from(start) }
