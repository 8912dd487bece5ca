// A fingerprint is a quick hash. Things with different ones differ, but things with the same one
// still have to be compared.

pub inline fn mix(fingerprint: u64, part: u64) -> u64 {
  product = (fingerprint +% part +% 1) *% 0x9e37_79b9_7f4a_7c15
  product ^ (product >> 32)
}

pub inline fn mix_bytes(fingerprint: u64, bytes: [u8]) -> u64 {
  var mixed = mix(fingerprint, u64(bytes.size))
  for at in 0..bytes.size by 8 { mixed = mix(mixed, bytes[at..].load_le64_padded()) }
  mixed
}

// A set, in a table that's at most half full. An empty slot holds 0.
pub type Fingerprints { slots: List<u64>, count: Size = 0 }

pub fn Fingerprints.new() -> Fingerprints { Fingerprints { slots: List.filled(64, 0) } }

// Returns true if it's surely new.
pub fn Fingerprints.add(edit self, fingerprint: u64) -> Bool {
  if 2 * @count >= @slots.size {
    for kept in replace(edit @slots, List.filled(4 * @slots.size, 0)) {
      if kept != 0 { _ = put(edit @slots, kept) }
    }
  }

  @count += 1
  put(edit @slots, key_of(fingerprint))
}

// Returns false if it surely hasn't been added.
pub fn Fingerprints.has(self, fingerprint: u64) -> Bool {
  @slots[slot_for(@slots, key_of(fingerprint))] != 0
}

inline fn key_of(fingerprint: u64) -> u64 { fingerprint | (1 << 63) }

fn put(edit slots: [u64], key: u64) -> Bool { replace(edit slots[slot_for(slots, key)], key) == 0 }

// Returns the slot that has the key, or else the empty one where it would go.
inline fn slot_for(slots: [u64], key: u64) -> Size {
  last = slots.size - 1
  var at = Int(key & u64(last))
  while slots[at] != 0 and slots[at] != key { at = (at + 1) & last }
  at
}

test "a fingerprint is new only once" {
  var seen = Fingerprints()
  for is_new in [true, false] {
    for number in 0..1000 {
      fingerprint = mix_bytes(0, "seat {number}")
      expect seen.has(fingerprint) != is_new and seen.add(fingerprint) == is_new
    }
  }
}
