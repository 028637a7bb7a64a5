# Reviews

## 2027-01-07, at 1afc212
Two bugs, both about memory. Neither loses data, and each takes a large market or a small limit.
Below, T is the organizer's token, and a full draw is 10,000 lines of `REGISTER dN id 3 0`, with ids
of 32 digits. The server ran with `--daily-limit 1000000`.

### Bugs
**1. Closing large draws can stop the server answering anyone, even after a restart.**
- Input: start with `STET_MEMORY=32M`. Open `d0` to `d15`, all closing in 40 seconds, and fill them
  in turn. About 98,000 entries get `OK`, and then one gets `ERR down`. After the closing time,
  connect and send `KEY d0`.
- Right answer: the key, and then each draw's order. Rule 13 in NOTES.md says that a draw closes
  even when memory is too short for new entries, and rule 7 gives a place to everyone who was told
  `OK`. These draws are past the half of memory that README.md advises, but so is any state in which
  rule 13 applies.
- What it did: it logged the closes, and then "tasks are being stopped at the limit of 32 MB". The
  client got no reply in 60 seconds, not even an `ERR`. After a restart it printed `listening on`,
  and still answered nothing. With a higher limit, the same data was served again.
- The same happened with 20 full draws at 64M, and about 330 at README.md's 1G. Nine at 32M were
  served. The only draw that test/short_memory.py closes has two entries.

**2. With draws well inside the advised half of memory, SIGTERM doesn't make an upgrade safe.**
- Input: start with `STET_MEMORY=32M`, fill three draws (9 MB), and let them close. Send SIGTERM.
  Start another build on the same data. Mine differed only in the default daily limit.
- Right answer: the new build starts. README.md says to keep the draws within half of the memory,
  and to stop with SIGTERM before an upgrade.
- What it did: the old build exited with 0, and logged "the state is too large to be saved whole"
  and "couldn't save a last snapshot". The new one exited with 2, even with `STET_MEMORY=1G`, and
  said to start the old build and stop it with SIGTERM. I had done that twice. With two draws, the
  upgrade worked.
- The last snapshot also failed with 10 draws at 64M, 40 at 256M and 100 at 1G (313 MB). Draws are
  kept for good, so a market only moves toward this.

### For the owner to decide
These follow README.md and NOTES.md, but could hurt a vendor. I saw each one.
- **The organizer can change a vendor's size, and leave no public trace.** Ann entered with size 6.
  `ENROLL ann 12 other-code T`, `RESIZE sat ann 1 other-code` and an ENROLL with her old code each
  got `OK`. She was given a 3-meter pitch, the 6-meter one stayed free, and her own RESIZE then got
  `ERR closed`. Only the server's log shows what happened. A release is at least listed in RELEASES.
- **A size can't be corrected after the close,** as in that case. It's NOTES.md's open question.
- **Anyone at a vendor's address can use up their daily limit,** with no code. After enough lines of
  `REGISTER none a 1 1`, ann's valid RELEASE got `ERR limit`. REGISTER and RESIZE share that limit,
  and a day's wait may outlast the window. Behind a proxy, one client can do this to everyone.
- **When memory is short, nobody can give up a pitch or correct a size.** They get `ERR down`, and
  no command frees any memory.
- **A draw without the roll takes anyone's word.** A stranger entered as `ann`, who was enrolled,
  and she got `ERR taken`. The stranger also entered with 100 years.
- **The data folder gives away an open draw's key.** I found it there by its commitment.
- **A log that's cut short after a crash loses confirmed entries.** With half of the file gone, the
  server started with 23 of 50 entries, and said only that it was removing an incomplete line.

### What else I tried, with nothing wrong
- About 450,000 random requests against a model of my own, with its own SipHash. They covered the
  order of refusals, odd names, repeats, changed codes, releases, kills and SIGTERMs, and a close
  that came while the server was down. No code or token was logged.
- A full roll, plan and draw, with 40 vendors correcting their sizes up to the close, then 9,000
  releases and a kill. ORDER had each one's last confirmed size, and the restart took 0.2 seconds.
- Leap seconds, offsets, the year 9999, lines of 512 and 513 bytes, tabs, NULs, signed and huge
  numbers, nearly right tokens, and README.md's example of a score.
- A second server on the same folder, a folder that's removed while in use, and a snapshot that's
  cut, changed or missing. Each was refused.
- The daily limit for IPv4 clients of an IPv6 listener, and registering while 100 clients read
  ENTRIES as fast as they could. The slowest entry took 7 ms.
