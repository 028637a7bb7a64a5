# Market stall lottery
A TCP server that draws an order of market vendors, which anyone can check afterward. The organizer
opens a draw, and the server makes a secret key and publishes a commitment to it. Vendors register
until the closing time. Then the server reveals the key and publishes the order.

**Use roll draws.** The organizer puts each vendor on the market's roll, with their years and a
secret code, and a roll draw admits only those vendors, with that code and those years. Any other
draw takes entries on trust. There, anyone can enter under many ids, claim 100 years, take a real
vendor's id before they do, or fill the draw.

## Running it
    stet build
    export ORGANIZER_TOKEN=$(openssl rand -hex 16)
    tmp/main --listen 127.0.0.1:7000 &

Draws and the roll are saved in `./data`, or in the folder given by `--data`. `--daily-limit` says
how many times one address may send REGISTER in 24 hours (1000 by default). Raise it behind a proxy,
where all clients share one address. Enrollments, openings, registrations, closes and key reveals
are logged to standard error. The token has to be one word of at most 400 bytes, so that a line can
carry it. Otherwise the server exits with 2 before it listens.

SIGTERM stops the server. Stop it that way before an upgrade, since a new build refuses the data
that an old one left in a crash. A build that has no roll can't read what this one saves.

The server keeps within the machine's memory, or a limit such as `STET_MEMORY=1G`. Half of that is
for connections, at about 3,200 for each GB of the limit, and any more get `ERR busy`. Keep the
draws within the other half. A full one takes about 3 MB.

**Whoever can read the data folder knows the key early,** and could pick an id that wins. So the
server should be run by someone who has no stake in the draw. Connections aren't encrypted, so send
the organizer's token and vendors' codes only over a network that you trust.

This runs a ten-second draw from bash:

    exec 3<>/dev/tcp/127.0.0.1/7000
    cat <&3 &
    ann=$(openssl rand -hex 12) bo=$(openssl rand -hex 12)
    echo "ENROLL ann 12 $ann $ORGANIZER_TOKEN" >&3
    echo "ENROLL bo 0 $bo $ORGANIZER_TOKEN" >&3
    echo "OPEN sat $(date -u -d '+10 seconds' +%FT%TZ) $ORGANIZER_TOKEN roll" >&3
    echo "REGISTER sat ann 3 12 $ann" >&3
    echo "REGISTER sat bo 6 0 $bo" >&3
    sleep 12
    echo "KEY sat" >&3
    echo "ORDER sat" >&3

## The protocol
A request is one line of words.

| Request | Reply |
|-|-|
| `ENROLL id years code token` | `OK` |
| `OPEN draw closes_at token`, and then `roll` for a roll draw | `OK commitment` |
| `REGISTER draw id size years`, and then `code` for a roll draw | `OK` |
| `STATUS draw` | `OK stage commitment closes_at entry_count`, and then `roll` for a roll draw. The stage is `open` or `closed` |
| `ENTRIES draw` | `OK n`, then n lines of `id size years` |
| `KEY draw`, after the close | `OK key` |
| `ORDER draw`, after the close | `OK n`, then n lines of `place id size years score`, best first |

A draw's name and a vendor's id are 1 to 32 of `a-z`, `0-9` and `-`. `closes_at` is an RFC 3339
time, such as `2027-01-08T18:00:00Z`. `size` is the stall's frontage in whole meters, from 1 to 100,
and `years` is from 0 to 100. The key and the commitment are in hex.

A code is 16 to 32 of `a-z`, `0-9` and `-`. The organizer chooses it, and should make it random and
never use it as an id. The server saves only its SHA-256, so a lost code has to be replaced.
Enrolling an id again replaces its years and code, and leaves its entries as they are. A roll draw
goes by the roll as it stands at each REGISTER, and any other draw ignores a well-formed code.

A refusal is `ERR` and one word:

| Word | Meaning |
|-|-|
| `bad` | An argument is missing, extra, malformed or out of range |
| `missing` | There's no such draw |
| `exists`, `past` | A draw has that name and differs in its closing time or the word `roll`, or the time isn't in the future |
| `closed`, `early` | It's too late to register, or too soon for the key or the order |
| `unlisted` | It's a roll draw, and the id isn't enrolled, or the code is missing or wrong |
| `taken` | The draw has that id, with another size or number of years |
| `years` | It's a roll draw, and the roll has another number of years for that id |
| `full` | The draw has 10,000 entries, or the roll has 10,000 ids |
| `limit` | Your address has tried too often |
| `unknown`, `too_long`, `denied` | There's no such command, the line is over 512 bytes, or the token is wrong |
| `busy`, `down` | The server has too many connections, or can't save or read its data |

A well-formed REGISTER is checked for `limit`, `missing`, `closed` and `unlisted`, in that order.
Then an id that's already in gets `OK` or `taken`, and a new one is checked for `years` and `full`.

The server hangs up after the words in the last two rows. After `ERR down` or no reply, an ENROLL,
an OPEN or a REGISTER may have been saved. It's safe to send the same line again. If a REGISTER then
gets `ERR closed`, `ERR limit` or `ERR unlisted`, the first one may still have got in, so look in
ENTRIES.

## Checking a draw
1. Before the close, keep the commitment from STATUS, and see that you're in ENTRIES.
2. After it, check that the SHA-256 of the key's 16 bytes is that commitment.
3. For each entry, take SipHash-2-4 of its id under the key, as an unsigned 64-bit number. Its score
   is exactly `hash × (10 + years)`.
4. Sort by score, highest first. Equal scores go by id, in ascending order of bytes.

For example, this prints a key's commitment, and then the score of `cy`, who has 12 years:

    key=000102030405060708090a0b0c0d0e0f
    echo $key | xxd -r -p | sha256sum
    printf cy | openssl mac -binary -macopt hexkey:$key -macopt size:8 SIPHASH |
      python3 -c 'import sys; print(int.from_bytes(sys.stdin.buffer.read(), "little") * (10 + 12))'

They're `be45cb26…3a8991` and 57980115019499553826. test/largest_draw.py checks a whole draw this
way.

## What's proved
**Getting in** (src/market.stet, src/protocol.stet and the rules in src/main.stet)
- A draw appears only by an OPEN whose token passed the check, and an entry only by its own
  REGISTER. Each has the values that were on the client's line.
- No valid line is refused by the parser. Any other is `bad` if it begins with a command, and
  `unknown` if it doesn't.
- No entry is accepted at or after the closing time, or once the draw has closed. The time is the
  server's clock, read as the request is handled.
- The market carries out every valid command, and none makes it panic. It refuses any other for the
  reason in the table above, and changes nothing. The check that comes before the disk refuses
  nothing more.
- No command loses an entry, moves its row, replaces a key, moves a closing time, changes whether a
  draw uses the roll, or changes a closed draw.

**The roll** (src/market.stet, src/secrecy.stet and the rules in src/main.stet)
- Nobody gets into a roll draw without a code that has the SHA-256 of that id's current code, or
  with years other than the roll's.
- The roll changes only by an ENROLL whose token passed the check. That sets one id's years and code
  to those on its line, and changes no draw, so no entry and no published order.
- The market is given only a code's SHA-256. The roll makes no difference to the answer to STATUS,
  KEY, ENTRIES or ORDER, and a successful ENROLL or REGISTER is answered with just `OK`.

**The key** (src/secrecy.stet and the rules in src/main.stet)
- All 16 bytes come from the system's random source, which is asked during the draw's own OPEN.
- A draw doesn't close before its time. Until it closes, all that the market tells of its key is the
  commitment, in answer to that draw's OPEN and STATUS. Any other key would give the same answer to
  every other query and command, about this draw or another, including every REGISTER and refusal.
- The key that a draw reveals matches its commitment.

**The order** (src/ranking.stet and src/draw.stet)
- It has every entry exactly once, scored and sorted as above, so no two vendors share a place.
- The same key and entries give the same order, whoever registered first.
- With the same hash, more years never give a lower score.

**The replies** (src/replies.stet, src/queries.stet, src/engine.stet and src/talk.stet)
- The answers to STATUS, KEY, ENTRIES and ORDER are, byte for byte, what the first table gives for
  the saved draw. A long list is sent in pages. Unless it's cut short by a failure, they make up the
  list as it was at its first line, even if vendors register meanwhile.
- The code that carries out a request sends only what the market answered to it, so an `OK` follows
  the command's success. If the request doesn't fail, something is sent.

### Where the proofs stop
- They take for granted that the random source can't be predicted, that SHA-256 doesn't give its
  input away or give two codes the same hash, and that the clock is right. They say nothing of how
  long a reply takes, or of running out of memory.
- They end at Stet's libraries, which read the lines, check the token, and save and run the
  commands. That those are given the organizer's token and the market's own functions is only
  tested. It's proved that they're told to let a draw close when memory is short, and only tested
  that it then does.
- A failed request is answered by other code, so the `ERR` lines are only tested. So is the wording
  of the log, though it's proved that a command's log lines are made from the market's report of it.
  That a failed OPEN doesn't log its key, and that no log line shows a code, are only tested too.

Also only tested: the daily limit, the timeouts, that an unusable token stops the start, that the
timer closes each draw, that a shutdown loses no log line, that clients who don't read stay within
their share of memory, that no other user can read the data folder, that SipHash and SHA-256 agree
with other implementations, that an earlier build's data still opens, and that confirmed enrollments
and entries, their rows and published orders survive crashes, power failures and disk faults.
src/main.tests also compares the whole server with a plain model.

The limits on a name, a size and a number of years are checked at run time, as a line is parsed and
as saved data is loaded.
