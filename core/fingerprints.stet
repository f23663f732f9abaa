// A quick 64-bit hash, which tells one run's Scopes from another's. Stet has no other identity for
// a value that doesn't take a port, and a section that starts a second run can't use one.
import fnv

import ./choices { Value }

pub data Fingerprint { bits: u64 = 0 }

pub fn Fingerprint.with_number(self, n: u64) -> Fingerprint {
  mixed = (~@bits ^ n) *% 0x9e37_79b9_7f4a_7c15
  Fingerprint { bits: mixed ^ (mixed >> 32) }
}

pub fn Fingerprint.with_text(self, text: Str) -> Fingerprint { @with_number(fnv.hash_64(text)) }

pub fn Fingerprint.with_value(self, value: Value) -> Fingerprint {
  match value {
    :int(n) => @with_number(0).with_number(u64.wrap(n))
    :float(x) => @with_number(1).with_number(x.bits())
    :bool(b) => @with_number(if b { 2 } else { 3 })
    :text(text) => @with_number(4).with_text(text)
  }
}
