// The values that a draw is made from, each with its range.
import bytes { Bytes }

pub type Key = [u8; 16]

// The name of a draw or a pitch, or a vendor's registration id. There's only one way to spell each,
// so "Ann" can't stand beside "ann" in a list.
pub type Name = Text where 1 <= it.size <= 32 and it.bytes.all(byte => is_name_byte(byte))

fn is_name_byte(byte: u8) -> Bool { byte is 'a'..='z' | '0'..='9' | '-' }

// The secret that the organizer hands to a vendor. The parser passes on only its SHA-256, so the
// market has no code to show or to save.
pub type Code = Text where 16 <= it.size <= 32 and it.bytes.all(byte => is_name_byte(byte))
pub type CodeHash = [u8; 32]

pub type Meters = Int where 1 <= it <= 100
pub type Years = Int where 0 <= it <= 100

// Who may enter a draw: anyone at all, or only the vendors on the roll.
pub type Admission = anyone | roll

// Who took a vendor out of a draw: they themselves with RELEASE, or the organizer with VACATE.
pub type Releaser = vendor | organizer

// One vendor's registration. `size` is the stall's frontage.
pub data Entry { id: Name, size: Meters, years: Years }

pub Entry is Bytes
