# Notes

## Rules that must always hold
1. Nobody gets into a draw after it has closed.
2. Nobody is told the key before the draw has closed, in any reply, and nobody can guess it.
3. The key that's revealed is the one that was committed to, and a published order never changes.
4. The same key and entries give the same order, whoever registered first.
5. No two vendors share a place. Equal scores go by registration id.
6. More years of attendance never give me a worse score.
7. Once I'm told that I'm in, I get exactly one place, and can get it and the key after the close,
   however full the market is, and even if the server restarts with the same memory.
8. An entry gets into a draw only by its own REGISTER, and the market turns no valid one away while
   the draws are within their half of the memory.
9. ENTRIES and ORDER show the saved lists, and a row never moves.
10. Nobody gets into a roll draw without that id's current code, or with years other than the
    roll's.
11. No reply and no log line ever shows a code.
12. Changing the roll never changes an entry or a published order.
13. A draw closes even when memory is too short for new entries.
14. Nobody waits while a pitch that fits them is free, or is held by someone placed after them.
15. No pitch has two holders, and no vendor has two pitches or one that's too small.
16. My pitch stays mine, even through a restart, until it's given up with my code or the organizer's
    token.
17. A list shows one moment, even if things change while it's sent.
18. Nobody changes my size without my current code.
19. A correction that got `OK` survives a restart.
20. Correcting a size never changes anyone's score.
21. Lines that were refused never use up the memory that my entry needs.
22. After a stop by SIGTERM that exits with 0, the next build starts on the data and has all of it.

## Other rules
- Several draws can be open at once. They're kept for good, and a name can't be used twice, so a
  draw that was opened by mistake is left to close.
- Only the clock closes a draw. The organizer can't close it early, extend it or hold the key back.
- Stall size is published with the order, and has no effect on it. It decides which pitches fit.
- Draws don't share their pitches, so one vendor can hold a pitch in each of several.
- In a draw with no pitches, any size may enter, and everyone waits after the close.
- The server never chooses an id.
- Nobody is taken off the roll. To keep a vendor out of later draws, the organizer enrolls them
  again with a code that nobody is given. Their id still counts toward the roll's 10,000.
- Two ids may have the same code.
- A code that's used as an id, or as the name of a draw or a pitch, is shown like any other name.
  The server doesn't look for this, since a refusal would confirm a guess.
- Every ENROLL that gets `OK` is logged, even one that changes nothing. A PITCH, a RESIZE, a
  RELEASE or a VACATE is logged only if it changes something. The log gives a corrected entry's old
  size and its new one. It names a pitch that's given up, and its new holder.
- When the draws have filled their half of the memory, ENROLL, PITCH, RESIZE, RELEASE and VACATE get
  `ERR down`, as OPEN and REGISTER do. So does a repeat of a change that was already made.
- A wrong token always gets `ERR denied`, however many an address has sent.
- Only an entry's size can be changed, and only in a roll draw. An entry stays in ENTRIES and ORDER
  after its vendor has given up. Sending it again, as it now stands, gets `OK` until the closing
  time, and `ERR closed` after it, even for a vendor who is in. In a roll draw, that takes the
  current code.
- A RELEASE for a vendor who is already out still takes the current code.
- Entries are refused from the closing time itself, by the server's clock. The key and the order
  follow within about a second, or else as soon as the server is up and can save the close. Until
  then, STATUS says `open`, and RELEASE and VACATE get `ERR early`.
- Setting the clock back doesn't reopen a closed draw.
- ENTRIES lists vendors in the order that they arrived.
- Every well-formed REGISTER, RESIZE or RELEASE counts toward its address's daily limit, unless that
  limit refuses it. So a wrong code counts, and a repeat over the limit is refused. PITCH and VACATE
  don't count. A restart resets the counts. In IPv6, a whole /48 counts as one address. A try that
  gets `ERR limit` still keeps its address from being forgotten.
- A change is logged after it's saved, so a crash or a disk fault at that moment can lose its log
  line. A shutdown waits for the changes that are being saved, and logs them.
- A stop waits as long as the disk takes to save its snapshot. It exits with 1 if that fails, even
  if nothing has changed since the last one. SIGTERM ends a server that's still loading as a kill
  does, and not with 0.
- A connection is closed after five minutes of silence, or if a line takes 30 seconds to arrive.
