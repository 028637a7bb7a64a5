# Notes

## Open questions
- **Who vouches for a vendor?** The spec has no vendor accounts, so anyone may register under any
  free id, and years of attendance are taken on trust. The entry list is public, for the organizer
  and the other vendors to check. A false entry can't change the order of the others, so the
  organizer can skip it. But it keeps its id, and the real holder would have to use another. And a
  vendor can enter under many ids and own up to just the best, so the draw is only fair if the
  organizer matches ids to people before the close. Ten addresses can also fill a draw's 10,000
  places in seconds, after which everyone gets `ERR full`. The alternative to all of this is a code
  for each vendor, issued by the organizer, which would fix their id and years.
- **Who runs the server?** Whoever does can read an open draw's key from the data folder, and
  nothing in the published draw would show it. The alternative is to mix in a value that nobody
  knows until the close, such as a public lottery's numbers.
- **Does the log have to be complete?** A crash or a disk fault as a change is saved can lose its
  line, even that of a close and its key. The alternative is to save which changes have been logged
  and log the rest later, which would sometimes repeat a line.
- **Should a repeat be told that it's in?** A vendor whose `OK` was lost, and who asks again after
  the close or over the daily limit, gets a refusal and has to look in ENTRIES. The alternative is
  `OK` for an entry that's already there, at any time.
- **How long are draws kept?** For good, and in memory. Closing a draw adds about half to its size,
  and goes ahead even when memory is short. So if many large draws are open as memory fills up,
  their closes can leave none for connections, until the server is started with more. The
  alternative is to move old draws out of memory, and to limit how many are open.
- **Does stall size decide anything?** The spec asks for it, but gives no pitches to fit stalls
  into. It's published with the order and has no effect on it. The organizer hands out the pitches.
- **How much should seniority count?** The spec gives no formula. The weight is 10 plus the years,
  so ten years double a score, and a newcomer still beats such a vendor one time in four.
- **Who chooses a registration id?** The vendor does. If the server numbered entries as they came,
  the order of arrival would change the draw.
- **Who closes the window?** The clock does, at a time that's published with the commitment. The
  organizer can't close early, extend the window or hold the key back.

## Rules that must always hold
1. Nobody gets into a draw after it has closed.
2. Nobody is told the key before the draw has closed, in any reply, and nobody can guess it.
3. The key that's revealed is the one that was committed to, and a published order never changes.
4. The same key and entries give the same order, whoever registered first.
5. No two vendors share a place. Equal scores go by registration id.
6. More years of attendance never give me a worse score.
7. Once I'm told that I'm in, I get exactly one place, even if the server restarts.
8. An entry gets into a draw only by its own REGISTER, and the market turns no valid one away.
9. ENTRIES and ORDER show the saved lists, and a row never moves.

## Other rules
- Several draws can be open at once. They're kept for good, and a name can't be used twice, so a
  draw that was opened by mistake is left to close.
- An entry can't be changed or withdrawn. Sending it again gets `OK` until the closing time, and
  `ERR closed` after it, even for a vendor who is in.
- Entries are refused from the closing time itself, by the server's clock. The key and the order
  follow within about a second, or else as soon as the server is up and can save the close. Until
  then, STATUS says `open`.
- Setting the clock back doesn't reopen a closed draw.
- ENTRIES lists vendors in the order that they arrived.
- Every well-formed REGISTER counts toward its address's daily limit, unless that limit refuses it.
  A restart resets the counts. In IPv6, a whole /48 counts as one address.
- A change is logged after it's saved, so a crash or a disk fault at that moment can lose its log
  line. A shutdown waits for the changes that are being saved, and logs them.
- A connection is closed after five minutes of silence, or if a line takes 30 seconds to arrive.
