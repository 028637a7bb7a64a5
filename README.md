# Market stall lottery
A town market has more vendors than pitches. This server draws lots among them, in a way that lets
anyone check afterward that the draw wasn't rigged. Clients talk to it in lines of text over TCP.

1. The organizer lays out the market's pitches, which are called the *plan*, and opens a draw. The
   server makes a secret key and publishes its hash, which is called the *commitment*.
2. Vendors register until the closing time, each with the size of their stall and their years of
   attendance.
3. At the close, the server reveals the key and publishes the order. Each vendor's score comes from
   the key and their id, and is weighted by their years. The commitment shows that the key wasn't
   swapped, so anyone can work out the same order.
4. The pitches are handed out in that order. Those who get none wait for one to be given up.

**Use roll draws.** The organizer puts each vendor on the market's *roll*, with their years and a
secret code, and a roll draw admits only those vendors, with that code and those years. Any other
draw takes entries on trust. There, anyone can enter under many ids, claim 100 years, take a real
vendor's id before they do, or fill the draw.

## Running a draw
This example runs a ten-second roll draw, in which two vendors want one pitch. Run it in bash on
Linux, from the project's folder. First build the server, start it on an empty folder, and connect.

    stet build
    export ORGANIZER_TOKEN=$(openssl rand -hex 16)
    tmp/main --listen 127.0.0.1:7000 --data "$(mktemp -d)" 2>server.log &
    server=$!
    sleep 1
    exec 3<>/dev/tcp/127.0.0.1/7000
    cat <&3 &

The server prints `listening on 127.0.0.1:7000`, and `cat` will print its replies. Next, the
organizer enrolls ann and bo, lays out a 6-meter pitch and opens the draw `sat`. Then ann registers
a 3-meter stall and bo a 6-meter one. Paste these lines together, since the draw closes so soon.

    ann=$(openssl rand -hex 12) bo=$(openssl rand -hex 12)
    echo "ENROLL ann 12 $ann $ORGANIZER_TOKEN" >&3
    echo "ENROLL bo 0 $bo $ORGANIZER_TOKEN" >&3
    echo "PITCH p1 6 $ORGANIZER_TOKEN" >&3
    echo "OPEN sat $(date -u -d '+10 seconds' +%FT%TZ) $ORGANIZER_TOKEN roll" >&3
    echo "REGISTER sat ann 3 12 $ann" >&3
    echo "REGISTER sat bo 6 0 $bo" >&3
    echo "KEY sat" >&3

Each of the first six requests gets `OK`, and OPEN's is followed by the commitment, in 64 hex
digits. KEY gets `ERR early`, because the draw is still open. Now wait for the close, ask for the
results, and stop the server.

    sleep 12
    echo "KEY sat" >&3
    echo "ORDER sat" >&3
    echo "PITCHES sat" >&3
    echo "WAITING sat" >&3
    sleep 1
    kill $server

The replies look like this. The key and the scores are different each time, and sometimes bo wins.

| Request | Reply | Meaning |
|-|-|-|
| KEY | `OK 5087f7962a59e5b7a566f43cb0728167` | This is the key. |
| ORDER | `OK 2` | Two lines follow. |
| | `1 ann 3 12 385284734818232974032` | The first place is ann's, with size 3, 12 years and this score. |
| | `2 bo 6 0 169481676275421073320` | The second is bo's. |
| PITCHES | `OK 1` | One line follows. |
| | `p1 6 ann` | The pitch p1 is 6 meters wide, and ann has it. |
| WAITING | `OK 1` | One line follows. |
| | `2 bo 6` | The vendor in second place, bo, waits for a pitch of 6 meters. |

## The requests
A request is one line of words. `token` is the organizer's token, and `code` is a vendor's code.

| Request | Reply |
|-|-|
| `ENROLL id years code token` | `OK` |
| `PITCH name size token` | `OK` |
| `OPEN draw closes_at token`, and then `roll` for a roll draw | `OK commitment` |
| `REGISTER draw id size years`, and then `code` for a roll draw | `OK` |
| `RESIZE draw id size code`, before the close of a roll draw | `OK` |
| `RELEASE draw id code`, after the close of a roll draw | `OK` |
| `VACATE draw id token`, after the close | `OK` |
| `PLAN` | `OK n`, then n lines of `name size`, in byte order of name |
| `STATUS draw` | `OK stage commitment closes_at entry_count`, and then `roll` for a roll draw. The stage is `open` or `closed` |
| `ENTRIES draw` | `OK n`, then n lines of `id size years` |
| `KEY draw`, after the close | `OK key` |
| `ORDER draw`, after the close | `OK n`, then n lines of `place id size years score`, best first |
| `PITCHES draw` | The same as PLAN, for that draw's pitches. A held pitch's line ends with its holder's id |
| `WAITING draw`, after the close | `OK n`, then n lines of `place id size`, best first |
| `RELEASES draw`, after the close | `OK n`, then n lines of `id vendor` for a RELEASE or `id organizer` for a VACATE, oldest first |
| `RESULT draw id`, after the close | `OK place pitch name`, `OK place waiting n` (1 is the head of the list) or `OK place out` |

### What the words mean
A vendor's id and the name of a draw or a pitch are 1 to 32 of `a-z`, `0-9` and `-`. `closes_at` is
an RFC 3339 time, such as `2027-01-08T18:00:00Z`. `size` is the frontage of a stall or a pitch in
whole meters, from 1 to 100, and `years` is from 0 to 100. The key and the commitment are in hex. A
place is always the one in ORDER. A list shows one moment, even if things change while it's sent.

A code is 16 to 32 of `a-z`, `0-9` and `-`. The organizer chooses it, and should make it random and
never use it as an id. The server saves only its SHA-256, so a lost code has to be replaced.
Enrolling an id again replaces its years and code, and leaves its entries as they are. A roll draw
goes by the roll as it stands at each REGISTER, and any other draw ignores a well-formed code.

### Changing things
PITCH puts a pitch on the market's one plan, or replaces its size. Size 0 removes it, if it's there.
A draw keeps the plan as it was when the draw was first opened, so **lay out the pitches first.**

REGISTER is refused from the closing time itself, by the server's clock. Until then it can safely be
sent again. A stall's size decides which pitches fit, and has no effect on the order.

RESIZE corrects the size of a vendor's entry, up or down and as often as they like, **until the
closing time.** It takes the id's current code. The entry keeps its years, its score and its row in
ENTRIES. The corrected size is the one that's shown, that decides which pitches fit, and that a
repeated REGISTER is compared with. Asking for the size that the entry already has gets `OK` and
changes nothing, even after the close. There's no way to withdraw an entry or to change its years.

RELEASE and VACATE take a vendor out of that draw for good, whether they hold a pitch or are
waiting. Doing it again changes nothing. RELEASE takes the id's current code, and the organizer can
know or replace that. So `vendor` in RELEASES says that the code was used, and not who used it.

### Refusals
A refusal is `ERR` and one word:

| Word | Meaning |
|-|-|
| `bad` | An argument is missing, extra, malformed or out of range |
| `missing` | There's no such draw |
| `exists`, `past` | A draw has that name and differs in its closing time or the word `roll`, or the time isn't in the future |
| `closed`, `early` | It's too late to register or to change a size, or too soon for a request that comes after the close |
| `unlisted` | It's a roll draw, and the id isn't enrolled, or the code is missing or wrong. Or it's a RESIZE or a RELEASE in any other draw |
| `taken` | The draw has that id, with another size or number of years |
| `years` | It's a roll draw, and the roll has another number of years for that id |
| `size` | The draw has pitches, and the stall is larger than all of them |
| `full` | The draw has 10,000 entries, the roll has 10,000 ids, or the plan has 1,000 pitches |
| `absent` | That id never entered the draw |
| `limit` | Your address has tried too often |
| `unknown`, `too_long`, `denied` | There's no such command, the line is over 512 bytes, or the token is wrong |
| `busy`, `down` | The server has too many connections. Or its memory is full, or it can't save or read its data |

A well-formed REGISTER is checked for `limit`, `missing`, `closed` and `unlisted`, in that order.
Then an id that's already in gets `OK` or `taken`, and a new one is checked for `years`, `size` and
`full`. A RESIZE is checked for `limit`, `missing`, `unlisted`, `absent` and `size`, and then for
`closed` if it would change the size. A RELEASE is checked for `limit`, `missing`, `early`,
`unlisted` and `absent`. A VACATE is checked for its token, and then for `missing`, `early` and
`absent`.

The server hangs up after the words in the last two rows. After `ERR down` or no reply, a change may
have been saved. It's safe to send the same line again, though a RESIZE would undo any later
correction. If a REGISTER or a RESIZE is then refused, the first one may still have been saved, so
look in ENTRIES. If a RELEASE is refused then, look at RESULT.

## Checking a draw
1. Before the close, keep the commitment from STATUS, and see that you're in ENTRIES.
2. After it, check that the SHA-256 of the key's 16 bytes is that commitment.
3. For each entry, take SipHash-2-4 of its id under the key, as an unsigned 64-bit number. Its score
   is exactly `hash × (10 + years)`.
4. Sort by score, highest first. Equal scores go by id, in ascending order of bytes.

For example, this prints a key's commitment, and then the score of `cy`, who has 12 years:

    key=000102030405060708090a0b0c0d0e0f
    echo $key | xxd -r -p | sha256sum
    printf cy | openssl mac -binary -macopt hexkey:$key -macopt size:8 SIPHASH |
      python3 -c 'import sys; print(int.from_bytes(sys.stdin.buffer.read(), "little") * (10 + 12))'

They're `be45cb26…3a8991` and 57980115019499553826. test/largest_draw.py checks a whole draw this
way.

## Checking the pitches
1. Before the close, keep the names and sizes from PITCHES. They never change.
2. After it, fetch ORDER, RELEASES, PITCHES, and RELEASES again. If the two lists of releases
   differ, someone gave up meanwhile, so start again.
3. Go down ORDER. Give each vendor the smallest free pitch that's at least their size. Between equal
   sizes, take the first name in byte order, where `p10` is before `p2`. If none fits, they wait.
4. Go down RELEASES, and cross out each vendor. If they held a pitch, give it to the best-placed
   waiting vendor who fits it, or else leave it free. Move nobody else.
5. The holders are now those in PITCHES, and those who still wait are those in WAITING.

For example, take the pitches `p1 6`, `p10 3`, `p2 3` and `p3 4`. In this draw, RELEASES has gus and
then flo.

| Place | Id | Size | At the close | After gus | After flo |
|-|-|-|-|-|-|
| 1 | gus | 3 | p10 | out | out |
| 2 | flo | 5 | p1 | p1 | out |
| 3 | bo | 6 | waits | waits | p1 |
| 4 | ed | 2 | p2 | p2 | p2 |
| 5 | ann | 3 | p3 | p3 | p3 |
| 6 | di | 4 | waits | waits | waits |
| 7 | cy | 3 | waits | p10 | p10 |

`audit` in test/largest_plan.py does steps 3 to 5 in Python.

## Limits to know about
- **Whoever can read the data folder knows the key early,** and could pick an id that wins. So the
  server should be run by someone who has no stake in the draw.
- **A code doesn't protect a vendor from the organizer,** who can know or replace it. So the
  organizer can enter a vendor, change their size or give up their pitch. No public list shows that
  a size was changed.
- Connections aren't encrypted, so send the token and the codes only over a network that you trust.
- One client at a shared address or behind a proxy can use up the others' daily limit, or hold every
  connection.
- Two draws can hand out the same pitch, because each has its own copy of the plan.
- An entry's years can't be mended, even if the organizer entered the vendor with too few.
- A data file that's cut short loses confirmed entries, and log lines are lost if standard error
  isn't read.
- A blank line ends a batch of requests, and a last line with no line ending isn't run.

## Looking after the server
| Setting | What it does |
|-|-|
| `--listen HOST:PORT` | This is where clients connect. |
| `ORGANIZER_TOKEN` | The token has to be one word of 16 to 400 bytes, so that it's hard to guess and a line can carry it. Otherwise the server exits with 2 before it listens. |
| `--data DIR` | The draws, the roll and the plan are saved in this folder, which is `./data` by default. |
| `--daily-limit N` | One address may send REGISTER, RESIZE or RELEASE this many times in all in 24 hours. It's from 1 to 1,000,000, and 1,000 by default. Raise it behind a proxy, where all clients share one address. |
| `STET_MEMORY` | This is a limit on memory, such as `1G`. By default, the server keeps within the machine's. |

Enrollments, changes to the plan, openings, registrations, corrections, closes, key reveals and
releases are logged to standard error.

### Memory
Half of the memory limit is for connections, at about 3,200 for each GB of the limit, and any more
get `ERR busy`.

The other half is for the draws, which are kept for good. **A full one takes about 3 MB,** so 32M
holds 5 and 1G holds 170. Each is counted at what it needs once it has closed: 300 bytes for an
entry, 100 for a pitch and 1,000 for the draw itself. When the draws have filled their half, every
change gets `ERR down` until the limit is raised, but they still close and queries are still
answered. So whoever was told `OK` gets the key and a place, also after a restart with the same
memory.

For the daily limit, the server remembers **one address for each 32 KB of the memory limit,** which
is 1,024 at 32M and 32,768 at 1G. When there are too many, it forgets the one whose last try is the
oldest, and that address starts afresh. So refused lines don't take the memory that entries need,
and never count against another address.

### Upgrading
Stop the server with SIGTERM. **If it exits with 0, the next build starts on its data and has all of
it.** The stop saves a snapshot, which takes a second or two for each 100 full draws, and needs
room on the disk for a second copy of the data. If it can't, as on a full disk, it logs that the
data isn't ready for another build and exits with 1. Nothing is lost. After that, or a crash, start
the same build again and stop it with SIGTERM, or else a new build exits with 2.

### Carrying over old data
Early builds saved the market in one piece. This build opens their data, but they can't read what it
saves, so keep a copy of the folder if you may go back to one. With large draws or stalled clients,
they could log "couldn't save a last snapshot" and still exit with 0. To carry that data over:
1. Start this build once with `DATA_NEW_RULES=1`, which lets it run the old build's logged commands.
   Its rules for them are the same. If the draws are over half of the memory limit, raise that too.
2. Stop it with SIGTERM, and start it again without that setting.

## What's proved and what's only tested
A rule that's *proved* has been checked by `stet prove` for every possible input. One that's *only
tested* has held for the cases that the tests try. The proofs are about the server while it runs,
so everything about restarts is only tested.

### Proved
**Nobody gets in late, or by another way** (src/market.stet and src/main.stet). An entry is made
only by its own REGISTER, with the values on that line, and only before the closing time. In a roll
draw, it takes that id's current code and the roll's years. No request loses an entry or moves its
row.

**Only the organizer sets things up** (src/market.stet and src/main.stet). A draw, an enrollment or
a change to the plan comes only from a line whose token passed the check, and has the values on that
line. Changing the roll or the plan changes no draw. A draw keeps the key, the closing time and the
plan that it was opened with, and stays a roll draw or not.

**The key stays secret until the close** (src/secrecy.stet and src/main.stet). It comes from the
system's random source, during the draw's own OPEN. A draw never closes before its time. Until it
closes, its key affects nothing that a client is answered, apart from the commitment. The key that's
then revealed matches that commitment.

**The order is fair** (src/ranking.stet and src/draw.stet). It has every entry exactly once, scored
and sorted as in "Checking a draw", so no two vendors share a place. The same key and entries give
the same order, whoever registered first. With the same hash, more years never give a lower score.
After the close, neither the entries nor the order ever change.

**Only your code changes your entry** (src/market.stet and src/main.stet). It takes a RESIZE with
that id's current code, in a roll draw and before the closing time. That sets the size on its line,
and leaves every other entry as it was. Nothing changes an entry's years or its score.

**The pitches go by the recipe** (src/allotment.stet, src/market.stet and src/main.stet). They're
handed out and passed on as in "Checking the pitches". Nobody waits while a pitch that fits them is
free, or is held by someone placed after them. Within a draw, no pitch has two holders, and no
vendor has two pitches or one that's too small. A vendor loses their pitch or their turn only by a
RELEASE with their current code or a VACATE with the token, and nobody who's out comes back.

**No answer shows a code** (src/protocol.stet, src/secrecy.stet and src/talk.stet). Only a code's
SHA-256 is passed on to be saved. The roll makes no difference to any request that only reads, and
an ENROLL, a REGISTER, a RESIZE or a RELEASE that succeeds gets just `OK`.

**A change is refused only for a good reason** (src/protocol.stet, src/market.stet and
src/memory.stet). Every well-formed line is understood, and any other is `bad` or `unknown`. Apart
from the token, the daily limit and `ERR down`, a change is refused just when the table of refusals
says so, and then it changes nothing. No change can make the market's rules panic. The draws' memory
is counted as "Memory" says, whatever their keys are. That count refuses a change just when it has
reached the draws' share, and never refuses a close.

**The replies tell the truth** (src/replies.stet, src/queries.stet, src/engine.stet and
src/talk.stet). A request that doesn't fail gets a reply, and a change gets `OK` only after it has
been carried out. The reply to a request that only reads is, byte for byte, what the table of
requests gives. Unless a failure cuts it short, a long list shows the draw as it was at the list's
first line, even if vendors register, correct a size or give up meanwhile.

The proofs take for granted that the random source can't be predicted, that the clock is right, and
that SHA-256 doesn't give its input away or give two codes the same hash. They end at Stet's
libraries, which read the lines, check the token, and save and run the changes.

### Only tested
- **Restarts and upgrades.** Draws, keys, orders and every confirmed change survive crashes, power
  failures and disk faults, with each entry in its row and each pitch with its holder. Another build
  has all of them after an exit code of 0, and an earlier build's data still opens.
- **The memory that's really used.** The draws' share is half of the limit, and a full market still
  closes, answers and restarts. The scripts in test/ try that at 32M, and slow/other_build.sh at 1G
  too. Clients who don't read stay within their share.
- **Time and limits.** The timer closes each draw, quiet connections time out, and the daily limit
  counts and remembers addresses as described. Nothing is proved about how long a reply takes.
- **The `ERR` lines.** The reason for a refusal is proved, but sending it to the client is only
  tested.
- **The log.** It's proved that a change's log lines are made from the report of what it did. What
  they say is only tested, including that they show no code and no key of a failed OPEN, and name
  the right pitch and its new holder. So is the rule that a shutdown loses no line.
- **The ranges of names, sizes and years.** They're checked as each line is read and as saved data
  is loaded, but it's only tested that they're the ones given above. Loading also checks that nobody
  is passed over, and that each holder has one pitch that fits.
- **The setup.** The libraries are given the organizer's token and the market's rules, an unusable
  token stops the start, and no other user can read the data folder.
- **The hashes.** SipHash and SHA-256 agree with other implementations.

The tests in src/scenes/ also compare the whole server with plain models of the draws and the
pitches.
