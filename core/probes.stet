// What a move needs to learn from a replay, and can't read off the run that it makes. A run doesn't
// keep its distributions, so these questions have to be put as each choice is made.
import ./choices { Value }
import ./scores
import ./tree { Node }

// Each scope has one, which covers the choices inside it.
pub type Probe {
  // Other values for some of those choices. Only a move's search for a way back has any.
  rivals: Frozen<Node>?,
  // Whether any of those choices would allow its rival.
  pub readonly allows_rival: Bool = false,
  // The total of the corrections for the choices that were varied (variations.stet), or none if
  // one is unknown.
  pub readonly log_correction: F64? = 0.0,
}

pub fn Probe.new(take rivals: Frozen<Node>? = none) -> Probe { Probe { rivals } }

pub fn Probe.has_rivals(self) -> Bool { @rivals is not none }

pub inline fn Probe.try_rival(edit self, name: Str, allows: pure fn(Value) -> Bool) {
  if @rivals?.pick(name) is some(rival) and allows(rival.value) { @allows_rival = true }
}

pub fn Probe.add_correction(edit self, log: F64?) {
  @log_correction = scores.sum(@log_correction, log)
}

pub fn Probe.for_inner(self, name: Str) -> Probe { Probe(@rivals?.inner(name)) }

pub fn Probe.take_back(edit self, inner: Probe) {
  if inner.allows_rival { @allows_rival = true }
  @add_correction(inner.log_correction)
}
