# Notes

## Rules that must always hold
1. Nobody gets into a draw after it has closed.
2. Nobody is told the key before the draw has closed, in any reply, and nobody can guess it.
3. The key that's revealed is the one that was committed to, and a published order never changes.
4. The same key and entries give the same order, whoever registered first. Equal scores go by
   registration id, so no two vendors share a place.
5. More years of attendance never give me a worse score, and correcting a size changes nobody's.
6. An entry gets into a draw only by its own REGISTER. In a roll draw, that takes the id's current
   code and the roll's years, and nobody changes my size without my current code.
7. Changing the roll never changes an entry or a published order.
8. No reply and no log line ever shows a code.
9. Memory never costs me my place. No valid entry is turned away while the draws are within their
   half of it, however many lines have been refused. Once I'm told that I'm in, the draw closes and
   I can get the key and exactly one place, however full the market is, and even if the server
   restarts with the same memory.
10. A list shows what was saved at one moment, even if things change while it's sent. A row of
    ENTRIES or ORDER never moves.
11. Nobody waits while a pitch that fits them is free, or is held by someone placed after them.
12. No pitch has two holders in one draw, and no vendor has two of its pitches or one that's too
    small.
13. My pitch stays mine until it's given up with my code or the organizer's token.
14. My entry, my pitch and a correction that got `OK` survive a restart. After a stop by SIGTERM
    that exits with 0, the next build starts on the data and has all of it.

## Other rules
**Draws**
- Several draws can be open at once. A name can't be used twice, so a draw that was opened by
  mistake is left to close.
- Only the clock closes a draw. The organizer can't close it early, extend it or hold the key back,
  and setting the clock back doesn't reopen it.
- The key and the order follow the closing time within about a second, or else as soon as the server
  is up and can save the close. Until then, STATUS says `open`, and RELEASE and VACATE get
  `ERR early`.
- In a draw with no pitches, any size may enter, and everyone waits after the close.
- ENTRIES lists vendors in the order that they arrived. An entry stays in ENTRIES and ORDER after
  its vendor has given up.

**The roll**
- Nobody is taken off the roll. To keep a vendor out of later draws, the organizer enrolls them
  again with a code that nobody is given. Their id still counts toward the roll's 10,000.
- Two ids may have the same code.
- A code that's used as an id, or as the name of a draw or a pitch, is shown like any other name.
  The server doesn't look for this, since a refusal would confirm a guess.
- A RELEASE for a vendor who is already out still takes the current code.

**Limits**
- Every well-formed REGISTER, RESIZE or RELEASE counts toward its address's daily limit, unless that
  limit refuses it. So a wrong code counts, and a repeat over the limit is refused. A restart resets
  the counts. In IPv6, a whole /48 counts as one address. A try that gets `ERR limit` still keeps
  its address from being forgotten.
- A wrong token always gets `ERR denied`, however many an address has sent.
- When the draws have filled their half of the memory, even a repeat of a change that was already
  made gets `ERR down`.
- A connection is closed after five minutes of silence, or if a line takes 30 seconds to arrive.

**Logging and stopping**
- Every ENROLL that gets `OK` is logged, even one that changes nothing. Any other request is logged
  only if it changes something. The log gives a corrected entry's old size and its new one. It names
  a pitch that's given up, and its new holder.
- A change is logged after it's saved, so a crash or a disk fault at that moment can lose its log
  line. A shutdown waits for the changes that are being saved, and logs them.
- A stop waits as long as the disk takes to save its snapshot. It exits with 1 if that fails, even
  if nothing has changed since the last one. SIGTERM ends a server that's still loading as a kill
  does, and not with 0.
