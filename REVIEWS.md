# Reviews
The four bugs below have since been fixed, and a short token is now refused. The other gaps stand.

## 2027-01-07, at 1afc212
Two bugs, both about memory. Neither loses data, and each takes a large market or a small limit.
Below, T is the organizer's token, and a full draw is 10,000 lines of `REGISTER dN id 3 0`, with ids
of 32 digits. The server ran with `--daily-limit 1000000`.

### Bugs
**1. Closing large draws can stop the server answering anyone, even after a restart.**
- Input: start with `STET_MEMORY=32M`. Open `d0` to `d15`, all closing in 40 seconds, and fill them
  in turn. About 98,000 entries get `OK`, and then one gets `ERR down`. After the closing time,
  connect and send `KEY d0`.
- Right answer: the key, and then each draw's order. Rule 13 in NOTES.md says that a draw closes
  even when memory is too short for new entries, and rule 7 gives a place to everyone who was told
  `OK`. These draws are past the half of memory that README.md advises, but so is any state in which
  rule 13 applies.
- What it did: it logged the closes, and then "tasks are being stopped at the limit of 32 MB". The
  client got no reply in 60 seconds, not even an `ERR`. After a restart it printed `listening on`,
  and still answered nothing. With a higher limit, the same data was served again.
- The same happened with 20 full draws at 64M, and about 330 at README.md's 1G. Nine at 32M were
  served. The only draw that test/short_memory.py closes has two entries.

**2. With draws well inside the advised half of memory, SIGTERM doesn't make an upgrade safe.**
- Input: start with `STET_MEMORY=32M`, fill three draws (9 MB), and let them close. Send SIGTERM.
  Start another build on the same data. Mine differed only in the default daily limit.
- Right answer: the new build starts. README.md says to keep the draws within half of the memory,
  and to stop with SIGTERM before an upgrade.
- What it did: the old build exited with 0, and logged "the state is too large to be saved whole"
  and "couldn't save a last snapshot". The new one exited with 2, even with `STET_MEMORY=1G`, and
  said to start the old build and stop it with SIGTERM. I had done that twice. With two draws, the
  upgrade worked.
- The last snapshot also failed with 10 draws at 64M, 40 at 256M and 100 at 1G (313 MB). Draws are
  kept for good, so a market only moves toward this.

### For the owner to decide
These follow README.md and NOTES.md, but could hurt a vendor. I saw each one.
- **The organizer can change a vendor's size, and leave no public trace.** Ann entered with size 6.
  `ENROLL ann 12 other-code T`, `RESIZE sat ann 1 other-code` and an ENROLL with her old code each
  got `OK`. She was given a 3-meter pitch, the 6-meter one stayed free, and her own RESIZE then got
  `ERR closed`. Only the server's log shows what happened. A release is at least listed in RELEASES.
- **A size can't be corrected after the close,** as in that case. It's NOTES.md's open question.
- **Anyone at a vendor's address can use up their daily limit,** with no code. After enough lines of
  `REGISTER none a 1 1`, ann's valid RELEASE got `ERR limit`. REGISTER and RESIZE share that limit,
  and a day's wait may outlast the window. Behind a proxy, one client can do this to everyone.
- **When memory is short, nobody can give up a pitch or correct a size.** They get `ERR down`, and
  no command frees any memory.
- **A draw without the roll takes anyone's word.** A stranger entered as `ann`, who was enrolled,
  and she got `ERR taken`. The stranger also entered with 100 years.
- **The data folder gives away an open draw's key.** I found it there by its commitment.
- **A log that's cut short after a crash loses confirmed entries.** With half of the file gone, the
  server started with 23 of 50 entries, and said only that it was removing an incomplete line.

### What else I tried, with nothing wrong
- About 450,000 random requests against a model of my own, with its own SipHash. They covered the
  order of refusals, odd names, repeats, changed codes, releases, kills and SIGTERMs, and a close
  that came while the server was down. No code or token was logged.
- A full roll, plan and draw, with 40 vendors correcting their sizes up to the close, then 9,000
  releases and a kill. ORDER had each one's last confirmed size, and the restart took 0.2 seconds.
- Leap seconds, offsets, the year 9999, lines of 512 and 513 bytes, tabs, NULs, signed and huge
  numbers, nearly right tokens, and README.md's example of a score.
- A second server on the same folder, a folder that's removed while in use, and a snapshot that's
  cut, changed or missing. Each was refused.
- The daily limit for IPv4 clients of an IPv6 listener, and registering while 100 clients read
  ENTRIES as fast as they could. The slowest entry took 7 ms.

## 2027-01-07, a second look, at 4c3d083
The code is the same as above, so those two bugs stand. I found two more, both about memory. In
each, a stranger with no code or token does harm while the draws are within README.md's advice.
Neither loses data. T, a full draw and the daily limit are as above.

### Bugs
**3. Refused REGISTERs from many addresses shut every vendor out, and can hold back the key.** This
takes a small memory limit and tens of thousands of addresses. (One IPv6 /32 has 65,536 of the /48s
that count as one each. I used addresses in 127.0.0.0/8.)
- Input: start with `STET_MEMORY=32M`. Fill three draws (9 MB) that close in 55 seconds, and open an
  empty one, `sun`, that closes later. From each of 70,000 addresses in turn, connect, send
  `REGISTER none a 1 1`, read the reply and hang up. That takes under 10 seconds. Send
  `REGISTER sun a 1 1`, and after the closing time, `KEY d0`.
- Right answer: `OK`, and then the key, as I got without those lines. They were refused, and their
  connections are gone. README.md asks only that the draws stay within half of the memory. Rule 8
  in NOTES.md says that no valid entry is turned away, and the key is due about a second after the
  close.
- What it did: the REGISTER's connection was reset with no reply. The three closes were logged, but
  KEY's connection was reset too, and the next two got nothing in 30 seconds each. A restart put it
  right, but wouldn't give a vendor back a window that had closed meanwhile.
- With the default daily limit, valid entries got `ERR down` after about 83,000 addresses in a
  nearly empty market at 32M, 34,000 with four closed full draws, and 65,000 with nine at 64M. With
  more addresses, REGISTER and RELEASE were reset and OPEN got `ERR down`, still so two minutes
  later. The draw did close and give its key in those runs. At 1G with three draws, 110,000
  addresses did no harm.

**4. Clients who don't read make SIGTERM unsafe for an upgrade, on data that's otherwise saved.**
It ends as bug 2 does, but below the quarter of the limit that README.md now names.
- Input: start with `STET_MEMORY=1G`, fill 70 draws (about 200 MB), and let them close. Restart, and
  send `PITCH p 1 T`. Connect until `ERR busy`, which was 3,276 clients with small receive buffers,
  as in test/stalled_readers.py. Have each send 9,000 lines of `ENTRIES d0` and read nothing. After
  25 seconds send SIGTERM, and start another build on the same data. Mine was ea440f5.
- Right answer: the other build starts. README.md gives connections their own half of the memory,
  and says to stop with SIGTERM before an upgrade. Without those clients, the snapshot was saved.
- What it did: it exited with 0 and logged "couldn't save a last snapshot". The other build exited
  with 2. The same happened with two full draws and 101 clients at 32M, where the other build
  started if there were no such clients. One draw at 32M, and twelve at 256M, were saved either way.

### For the owner to decide
These follow the documents or are the server library's way, but could hurt a vendor. I saw each one.
- **The organizer can lower a vendor's score for good.** `ENROLL ann 0 other-code T`, a REGISTER
  with that code, and an ENROLL with her own 12 years and code each got `OK`. Her own REGISTER got
  `ERR taken`, and she was scored for 0 years, not 12. She can see it in ENTRIES, but nobody can
  mend it. Years that were wrong on the roll by mistake are just as final once she has entered.
- **Two draws hand out the same pitch.** With `sat` and `sat2` open together, RESULT gave `pitch p1`
  to ann in one and bo in the other, though p1 had since been taken off the plan. A draw that's
  opened by mistake can't be called off or marked, so it does this too.
- **A draw that's opened before the plan is laid out gives nobody a pitch.** OPEN and REGISTER get
  `OK` with no warning, and everyone waits for good.
- **A short token is accepted,** with one warning in the log, and guesses from a local address
  aren't limited. I guessed `4821` in half a second. Behind a proxy, every client would be local.
- **One quiet client at a local address can hold every connection.** Vendors at five other
  addresses then got `ERR busy`. By NOTES.md, a line every five minutes keeps a connection.
- **If standard error isn't read, confirmed changes go unlogged.** With its pipe stalled, 13,916 of
  60,000 entries were logged, and a later line counted the rest. After SIGTERM, 811 of 10,000 were,
  with no such line and an exit code of 0. The log is the only record that a size was changed.
- **A blank line ends a batch.** It gets `ERR unknown` and a hang-up, as a byte order mark does, so
  the rest of a file of commands isn't run. A last line with no line ending gets no reply.

### What else I tried, with nothing wrong
- Real upgrades with open and closed draws, from the builds at daa90ba, e6fb4d1, b299a45 and
  ea440f5 in turn, and straight from three of them. Every list, key and commitment stood. Builds
  with no pitches refused the new data.
- A disk that takes no writes (a file size limit of a byte or none), across a close and at a start
  after a kill. Changes got `ERR down`, the key was held back, and all went on once it had room.
- Filling and closing a full draw with every other connection stalled, and the draws near half of
  the memory. Restarts after SIGTERM and a kill, with short ids, 260 full plans and 30,000 draws.
- Fifty full draws with 1,000 pitches each, closing together. The last was 1.8 seconds late, and a
  restart took 1.4 seconds.
- 3,000 clients repeating RESULT, WAITING or PLAN through a close. No entry took over 0.2 seconds.
- Two million refused REGISTERs from 2,000 addresses, which took under 1 MB.
- Batches that end in a long or unknown line, a half-close or SIGTERM, or whose writes stop in
  mid-line for 40 seconds. CRLF, an HTTP request, a linked data folder, a limit of 256 open files,
  and README.md's ten-second draw.

I didn't try moving the real clock, or a real IPv6 network.
