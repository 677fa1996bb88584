// What the tests do to a journal's bytes.

pub type Damage = changed(place: u16, to: u8) | cut_short(lost: u8)

// Leaves the bytes before `start` alone. A cut loses at least one byte, and may lose all the rest.
pub fn Damage.inflict(self, edit bytes: List<u8>, start: Size) {
  length = bytes.size - start
  match self {
    :changed(place, byte) => bytes[start + place % length] = byte
    :cut_short(lost) => bytes.truncate(bytes.size - 1 - lost % length)
  }
}
