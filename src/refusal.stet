// Why a request was refused. The client gets "ERR" and the case's name.
pub type Refusal =
  | unknown   // There's no such command.
  | bad       // An argument is missing, extra, malformed or out of range.
  | denied    // That isn't the organizer's token.
  | limit     // The client's address has tried too often, and has to wait.
  | exists    // A draw already has that name, with another closing time or admission.
  | past      // The closing time isn't in the future.
  | missing   // There's no such draw.
  | closed    // The entry window has closed.
  | unlisted  // The id and code aren't on the roll, or a RESIZE or RELEASE names no roll draw.
  | taken     // The draw already has that id, with another size or number of years.
  | years     // The roll has another number of years for that vendor.
  | size      // The stall is larger than all of the draw's pitches.
  | full      // The draw, the roll or the plan has no room for another entry, vendor or pitch.
  | early     // The draw hasn't closed yet.
  | absent    // That id never entered the draw.
  | down      // The draws have filled their half of the memory, or the engine has failed.

// The client is speaking another protocol or guessing at the token, or else the server can't go on.
pub fn Refusal.ends_connection(self) -> Bool { self is :unknown | :denied | :down }
