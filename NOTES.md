# Notes

## Open questions
- **Who vouches for a vendor?** The spec has no vendor accounts, so anyone may register under any
  free id, and years of attendance are taken on trust. The entry list is public, for the organizer
  and the other vendors to check. A false entry can't change the order of the others, so the
  organizer can skip it. But it keeps its id, and the real holder would have to use another.
- **Does stall size decide anything?** The spec asks for it, but gives no pitches to fit stalls
  into. It's published with the order and has no effect on it. The organizer hands out the pitches.
- **How much should seniority count?** The spec gives no formula. The weight is 10 plus the years,
  so ten years double a score, and a newcomer still beats such a vendor one time in four.
- **Who chooses a registration id?** The vendor does. If the server numbered entries as they came,
  the order of arrival would change the draw.
- **Who closes the window?** The clock does, at a time that's published with the commitment. The
  organizer can't close early, extend the window or hold the key back.

## Rules that must always hold
1. Nobody gets into a draw after it has closed.
2. Nobody is told the key before the draw has closed, in any reply, and nobody can guess it.
3. The key that's revealed is the one that was committed to, and a published order never changes.
4. The same key and entries give the same order, whoever registered first.
5. No two vendors share a place. Equal scores go by registration id.
6. More years of attendance never give me a worse score.
7. Once I'm told that I'm in, I get exactly one place, even if the server restarts.
8. An entry gets into a draw only by its own REGISTER, and the market turns no valid one away.
9. ENTRIES and ORDER show the saved lists, and a row never moves.

## Other rules
- Several draws can be open at once. They're kept for good, and a name can't be used twice, so a
  draw that was opened by mistake is left to close.
- An entry can't be changed or withdrawn. Sending it again gets `OK` until the closing time, and
  `ERR closed` after it, even for a vendor who is in.
- Entries are refused from the closing time itself, by the server's clock. The key and the order
  follow within about a second, or else as soon as the server is up and can save the close. Until
  then, STATUS says `open`.
- Setting the clock back doesn't reopen a closed draw.
- ENTRIES lists vendors in the order that they arrived.
- Every well-formed REGISTER counts toward its address's daily limit, unless that limit refuses it.
  A restart resets the counts.
- A change is logged after it's saved, so a crash or a disk fault at that moment can lose its log
  line.
- A connection is closed after five minutes of silence, or if a line takes 30 seconds to arrive.
