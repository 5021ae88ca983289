// The steps by which privacy.stet shows that hidden posts make no difference to what was unlocked.
part of unlocked

pub proof fn same_tally(a: State, b: State, reader: Reader, visible: [Thread]) {
  require every thread in visible { thread.is_alike_in(a, b, reader) }
  claim if tally_of(a, visible) returns x and tally_of(b, visible) returns y { x == y }
}
