# Market stall lottery
A TCP server that draws an order of market vendors, which anyone can check afterward. The organizer
opens a draw, and the server makes a secret key and publishes a commitment to it. Vendors register
until the closing time. Then the server reveals the key, publishes the order and hands out the
market's pitches. Those who get none wait for one to be given up.

**Use roll draws.** The organizer puts each vendor on the market's roll, with their years and a
secret code, and a roll draw admits only those vendors, with that code and those years. Any other
draw takes entries on trust. There, anyone can enter under many ids, claim 100 years, take a real
vendor's id before they do, or fill the draw.

## Running it
    stet build
    export ORGANIZER_TOKEN=$(openssl rand -hex 16)
    tmp/main --listen 127.0.0.1:7000 &

The draws, the roll and the plan are saved in `./data`, or in the folder given by `--data`.
`--daily-limit` says how many times one address may send REGISTER, RESIZE or RELEASE in 24 hours
(1000 in all by default). Raise it behind a proxy, where all clients share one address. Enrollments,
changes to the plan, openings, registrations, corrections, closes, key reveals and releases are
logged to standard error. The token has to be one word of 16 to 400 bytes, so that it's hard to
guess and a line can carry it. Otherwise the server exits with 2 before it listens.

**Whoever can read the data folder knows the key early,** and could pick an id that wins. So the
server should be run by someone who has no stake in the draw. Connections aren't encrypted, so send
the organizer's token and vendors' codes only over a network that you trust.

This runs a ten-second draw from bash:

    exec 3<>/dev/tcp/127.0.0.1/7000
    cat <&3 &
    ann=$(openssl rand -hex 12) bo=$(openssl rand -hex 12)
    echo "ENROLL ann 12 $ann $ORGANIZER_TOKEN" >&3
    echo "ENROLL bo 0 $bo $ORGANIZER_TOKEN" >&3
    echo "PITCH p1 6 $ORGANIZER_TOKEN" >&3
    echo "OPEN sat $(date -u -d '+10 seconds' +%FT%TZ) $ORGANIZER_TOKEN roll" >&3
    echo "REGISTER sat ann 3 12 $ann" >&3
    echo "REGISTER sat bo 6 0 $bo" >&3
    sleep 12
    echo "KEY sat" >&3
    echo "ORDER sat" >&3
    echo "PITCHES sat" >&3
    echo "WAITING sat" >&3

### Memory
The server keeps within the machine's memory, or a limit such as `STET_MEMORY=1G`. Half of that is
for connections, at about 3,200 for each GB of the limit, and any more get `ERR busy`.

The other half is for the draws, which are kept for good. **A full one takes about 3 MB,** so 32M
holds 5 and 1G holds 170. Each is counted at what it needs once it has closed: 300 bytes for an
entry, 100 for a pitch and 1,000 for the draw itself. When the draws have filled their half, every
change gets `ERR down` until the limit is raised, but they still close and queries are still
answered. So whoever was told `OK` gets the key and a place, also after a restart with the same
memory.

For the daily limit, the server remembers **one address for each 32 KB of the memory limit,** which
is 1,024 at 32M and 32,768 at 1G. When there are too many, it forgets the one whose last try is the
oldest, and that address starts afresh. So refused lines don't take the memory that entries need,
and never count against another address.

### Upgrading
Stop the server with SIGTERM. **If it exits with 0, the next build starts on its data and has all of
it.** The stop saves a snapshot, which takes a second or two for each 100 full draws, and needs
room on the disk for a second copy of the data. If it can't, as on a full disk, it logs that the
data isn't ready for another build and exits with 1. Nothing is lost. After that, or a crash, start
the same build again and stop it with SIGTERM, or else a new build exits with 2.

Builds that saved the market whole can't read what this one saves, so keep a copy of the folder if
you may go back to one. This build opens their data. But with large draws or stalled clients, they
could log "couldn't save a last snapshot" and still exit with 0. To carry that data over:
1. Start this build once with `DATA_NEW_RULES=1`, which lets it run the old build's logged commands.
   Its rules for them are the same. If the draws are over half of the memory limit, raise that too.
2. Stop it with SIGTERM, and start it again without that setting.

## The protocol
A request is one line of words.

| Request | Reply |
|-|-|
| `ENROLL id years code token` | `OK` |
| `PITCH name size token` | `OK` |
| `OPEN draw closes_at token`, and then `roll` for a roll draw | `OK commitment` |
| `REGISTER draw id size years`, and then `code` for a roll draw | `OK` |
| `RESIZE draw id size code`, before the close of a roll draw | `OK` |
| `RELEASE draw id code`, after the close of a roll draw | `OK` |
| `VACATE draw id token`, after the close | `OK` |
| `PLAN` | `OK n`, then n lines of `name size`, in byte order of name |
| `STATUS draw` | `OK stage commitment closes_at entry_count`, and then `roll` for a roll draw. The stage is `open` or `closed` |
| `ENTRIES draw` | `OK n`, then n lines of `id size years` |
| `KEY draw`, after the close | `OK key` |
| `ORDER draw`, after the close | `OK n`, then n lines of `place id size years score`, best first |
| `PITCHES draw` | The same as PLAN, for that draw's pitches. A held pitch's line ends with its holder's id |
| `WAITING draw`, after the close | `OK n`, then n lines of `place id size`, best first |
| `RELEASES draw`, after the close | `OK n`, then n lines of `id vendor` for a RELEASE or `id organizer` for a VACATE, oldest first |
| `RESULT draw id`, after the close | `OK place pitch name`, `OK place waiting n` (1 is the head of the list) or `OK place out` |

A vendor's id and the name of a draw or a pitch are 1 to 32 of `a-z`, `0-9` and `-`. `closes_at` is
an RFC 3339 time, such as `2027-01-08T18:00:00Z`. `size` is the frontage of a stall or a pitch in
whole meters, from 1 to 100, and `years` is from 0 to 100. The key and the commitment are in hex. A
place is always the one in ORDER. A list shows one moment, even if things change while it's sent.

PITCH puts a pitch on the market's one plan, or replaces its size. Size 0 removes it, if it's there.
A draw keeps the plan as it was when the draw was first opened, so **lay out the pitches first.**

RESIZE corrects the size of a vendor's entry, up or down and as often as they like, **until the
closing time.** It takes the id's current code. The entry keeps its years, its score and its row in
ENTRIES. The corrected size is the one that's shown, that decides which pitches fit, and that a
repeated REGISTER is compared with. Asking for the size that the entry already has gets `OK` and
changes nothing, even after the close. There's no way to withdraw an entry or to change its years.

RELEASE and VACATE take a vendor out of that draw for good, whether they hold a pitch or are
waiting. Doing it again changes nothing. RELEASE takes the id's current code, and the organizer can
know or replace that. So `vendor` in RELEASES says that the code was used, and not who used it.

A code is 16 to 32 of `a-z`, `0-9` and `-`. The organizer chooses it, and should make it random and
never use it as an id. The server saves only its SHA-256, so a lost code has to be replaced.
Enrolling an id again replaces its years and code, and leaves its entries as they are. A roll draw
goes by the roll as it stands at each REGISTER, and any other draw ignores a well-formed code.

A refusal is `ERR` and one word:

| Word | Meaning |
|-|-|
| `bad` | An argument is missing, extra, malformed or out of range |
| `missing` | There's no such draw |
| `exists`, `past` | A draw has that name and differs in its closing time or the word `roll`, or the time isn't in the future |
| `closed`, `early` | It's too late to register or to change a size, or too soon for a request that comes after the close |
| `unlisted` | It's a roll draw, and the id isn't enrolled, or the code is missing or wrong. Or it's a RESIZE or a RELEASE in any other draw |
| `taken` | The draw has that id, with another size or number of years |
| `years` | It's a roll draw, and the roll has another number of years for that id |
| `size` | The draw has pitches, and the stall is larger than all of them |
| `full` | The draw has 10,000 entries, the roll has 10,000 ids, or the plan has 1,000 pitches |
| `absent` | That id never entered the draw |
| `limit` | Your address has tried too often |
| `unknown`, `too_long`, `denied` | There's no such command, the line is over 512 bytes, or the token is wrong |
| `busy`, `down` | The server has too many connections. Or its memory is full, or it can't save or read its data |

A well-formed REGISTER is checked for `limit`, `missing`, `closed` and `unlisted`, in that order.
Then an id that's already in gets `OK` or `taken`, and a new one is checked for `years`, `size` and
`full`. A RESIZE is checked for `limit`, `missing`, `unlisted`, `absent` and `size`, and then for
`closed` if it would change the size. A RELEASE is checked for `limit`, `missing`, `early`,
`unlisted` and `absent`. A VACATE is checked for its token, and then for `missing`, `early` and
`absent`.

The server hangs up after the words in the last two rows. After `ERR down` or no reply, a change may
have been saved. It's safe to send the same line again, though a RESIZE would undo any later
correction. If a REGISTER or a RESIZE is then refused, the first one may still have been saved, so
look in ENTRIES. If a RELEASE is refused then, look at RESULT.

## Checking a draw
1. Before the close, keep the commitment from STATUS, and see that you're in ENTRIES.
2. After it, check that the SHA-256 of the key's 16 bytes is that commitment.
3. For each entry, take SipHash-2-4 of its id under the key, as an unsigned 64-bit number. Its score
   is exactly `hash × (10 + years)`.
4. Sort by score, highest first. Equal scores go by id, in ascending order of bytes.

For example, this prints a key's commitment, and then the score of `cy`, who has 12 years:

    key=000102030405060708090a0b0c0d0e0f
    echo $key | xxd -r -p | sha256sum
    printf cy | openssl mac -binary -macopt hexkey:$key -macopt size:8 SIPHASH |
      python3 -c 'import sys; print(int.from_bytes(sys.stdin.buffer.read(), "little") * (10 + 12))'

They're `be45cb26…3a8991` and 57980115019499553826. test/largest_draw.py checks a whole draw this
way.

## Checking the pitches
1. Before the close, keep the names and sizes from PITCHES. They never change.
2. After it, fetch ORDER, RELEASES, PITCHES, and RELEASES again. If the two lists of releases
   differ, someone gave up meanwhile, so start again.
3. Go down ORDER. Give each vendor the smallest free pitch that's at least their size. Between equal
   sizes, take the first name in byte order, where `p10` is before `p2`. If none fits, they wait.
4. Go down RELEASES, and cross out each vendor. If they held a pitch, give it to the best-placed
   waiting vendor who fits it, or else leave it free. Move nobody else.
5. The holders are now those in PITCHES, and those who still wait are those in WAITING.

For example, take the pitches `p1 6`, `p10 3`, `p2 3` and `p3 4`. In this draw, RELEASES has gus and
then flo.

| Place | Id | Size | At the close | After gus | After flo |
|-|-|-|-|-|-|
| 1 | gus | 3 | p10 | out | out |
| 2 | flo | 5 | p1 | p1 | out |
| 3 | bo | 6 | waits | waits | p1 |
| 4 | ed | 2 | p2 | p2 | p2 |
| 5 | ann | 3 | p3 | p3 | p3 |
| 6 | di | 4 | waits | waits | waits |
| 7 | cy | 3 | waits | p10 | p10 |

`audit` in test/largest_plan.py does steps 3 to 5 in Python.

## What's proved
"The market" is the code that keeps the draws, the roll and the plan. A command asks it for a
change, and a query only reads. All of these rules share the gaps under "Where the proofs stop".

**Getting in** (src/market.stet, src/protocol.stet and the rules in src/main.stet)
- A draw appears only by an OPEN whose token passed the check, and an entry only by its own
  REGISTER. Each has the values that were on the client's line.
- Every well-formed line is understood. Any other is `bad` if its first word names a request, and
  `unknown` if it doesn't.
- No entry is accepted at or after the closing time, or once the draw has closed. The time is the
  server's clock, read as the request is handled.
- Unless memory is full, the market carries out every valid command that reaches it. It refuses any
  other for the reason in the table above, and changes nothing. No command makes it panic.
- No command loses an entry, moves its row, replaces a key, moves a closing time, changes whether a
  draw uses the roll, or changes a closed draw's entries or order.

**The roll** (src/market.stet, src/secrecy.stet and the rules in src/main.stet)
- Nobody gets into a roll draw without that id's current code, or with years other than the roll's.
- The roll changes only by an ENROLL whose token passed the check. That sets one id's years and code
  to those on its line, and changes no draw, so no entry and no published order.
- The market is given only a code's SHA-256. The roll makes no difference to the answer to any
  query, and a successful ENROLL, REGISTER, RESIZE or RELEASE is answered with just `OK`.

**Corrections** (src/market.stet, src/draw.stet and the rules in src/main.stet)
- An entry changes only by a RESIZE that names it, in a roll draw and before the closing time, with
  that id's current code.
- A RESIZE that gets `OK` leaves the entry with the size on its line, and the rest of that row and
  every other row as they were.
- No command changes an entry's years or anyone's score.

**The key** (src/secrecy.stet and the rules in src/main.stet)
- All 16 bytes come from the system's random source, which is asked during the draw's own OPEN.
- A draw doesn't close before its time. Until it closes, all that the market tells of its key is the
  commitment, in answer to that draw's OPEN and STATUS. Any other key would give the same answer to
  every other query and command, about this draw or another, including every REGISTER and refusal.
- The key that a draw reveals matches its commitment.

**The order** (src/ranking.stet and src/draw.stet)
- It has every entry exactly once, scored and sorted as above, so no two vendors share a place.
- The same key and entries give the same order, whoever registered first.
- With the same hash, more years never give a lower score.

**The pitches** (src/plan.stet, src/allotment.stet, src/draw.stet, src/market.stet and the rules in
src/main.stet)
- The plan changes only by a PITCH whose token passed the check. That sets or removes the pitch on
  its line, and changes no draw. A draw keeps the plan that it was opened with.
- The close hands out the pitches as in step 3 above, and a RELEASE or a VACATE passes one on as in
  step 4. No other command moves a pitch or takes a vendor out, and nobody who's out comes back.
- Nobody waits while a pitch that fits them is free, or is held by someone placed after them.
- No pitch has two holders, and no vendor has two pitches or one that's too small.
- A vendor loses their pitch or their turn only by a line that names them: a RELEASE with their
  current code, or a VACATE whose token passed the check.

**Memory** (src/market.stet and src/secrecy.stet)
- The market's count of its draws' memory is always the sum given under "Memory". Only an OPEN or a
  REGISTER changes it, so a close is already paid for.
- The market refuses a change for memory just when that count has reached the draws' share, and it
  never refuses a close. The count doesn't depend on any key.

**The replies** (src/replies.stet, src/queries.stet, src/engine.stet and src/talk.stet)
- The answer to each query is, byte for byte, what the first table gives for the saved draw or plan.
  A long list is sent in pages. Unless it's cut short by a failure, they make up the list as it was
  at its first line, even if vendors register, correct a size or give up meanwhile.
- A command gets `OK` only after the market has carried it out. A request that doesn't fail gets a
  reply, and is sent only what the market answered to it.

### Where the proofs stop
- **A code doesn't protect a vendor from the organizer,** who can know or replace it. So the
  organizer can enter a vendor, change their size or give up their pitch. No public list shows that
  a size was changed.
- **They say nothing of the memory that's really used,** or of how long a reply takes. It's only
  tested that the draws' share is half of the limit, and that a full market then closes, answers and
  restarts. The gate does that at 32M, and slow/other_build.sh at 1G too.
- **They don't cover a restart or an upgrade.** It's only tested that draws, keys, published orders
  and confirmed enrollments, pitches, entries, corrections and releases survive crashes, power
  failures and disk faults, with each entry in its row and each pitch with its holder. It's also
  only tested that another build has all of them after an exit code of 0.
- They take for granted that the random source can't be predicted, that SHA-256 doesn't give its
  input away or give two codes the same hash, and that the clock is right.
- They end at Stet's libraries, which read the lines, check the token, and save and run the
  commands. It's only tested that the server sets them up with the organizer's token and the market.
- The `ERR` lines that a client is sent are only tested, though the market's reasons are proved.
- It's proved that a command's log lines are made from the market's report of it. What they say is
  only tested, including that they show no code and no key of a failed OPEN, and that a release's
  line names the right pitch and its new holder.
- The limits on a name, a size and a number of years are checked as each line is read and as saved
  data is loaded. The proofs take those limits from the code, so it's only tested that they're the
  ones given above. Loading also checks that nobody is passed over, and that each holder has one
  pitch that fits.

These are only tested too:
- The daily limit and the addresses that it remembers, the timeouts, and that an unusable token
  stops the start.
- That the timer closes each draw, and that a shutdown loses no log line.
- That clients who don't read stay within their share of memory.
- That no other user can read the data folder.
- That SipHash and SHA-256 agree with other implementations.
- That an earlier build's data still opens.

src/main.tests also compares the whole server with a plain model.
