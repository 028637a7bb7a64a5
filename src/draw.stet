// One draw. Its key is private to this module.
import bytes { Bytes }
import sha256

pub type Key = [u8; 16]
pub type Commitment = [u8; 32]

pub type Draw { key: Key, pub readonly closes_at: Moment }

pub Draw is Bytes

pub fn Draw.new(key: Key, closes_at: Moment) -> Draw { Draw { key, closes_at } }

pub fn Draw.commitment(self) -> Commitment { sha256.sha256(@key) }
