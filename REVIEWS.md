# Reviews

## 2027-01-07, at 0b9619a (after moves were added)

Two bugs. Neither is a wrong shortfall for the rights entered, or a change to a signed audit.

Below, subsidiary A was added before B, and v1, v2 and v3 are one product's editions, oldest first.
A line is for all subsidiaries and has no downgrade right, unless it says otherwise.

### What I tried, on the running server

- 1,600 random histories (about 48,000 steps) of orders, upgrades, voids, declarations, resizes,
  moves, retirements and audits. After each change I compared the evidence, shortfall and true-ups
  with a matching of my own, and with NOTES.md's rules on who keeps a unit. That found bug 1 alone.
- 600 histories of true-ups: voiding orders and entering them again, upgrades that lose no rights,
  and a void against the same history without that order.
- Ten writers and four readers at once, 30 declarations queued behind a 17 s audit, strangers and
  wrong roles, repeated `Idempotency-Key`s, and a kill during a large order, then a restart and retry.
- Odd bodies, ids, dates, ranks, cursors and filters, and moves between names that should match.
- 420,000 installations, of 1,500 products, and moving one that has 1,024 lines. The slowest request
  was the void of an upgrade of 290,000 units, at 23 s.

### Bugs

**1. An upgrade that keeps the right to downgrade gives a covered server's license to another.**
- Input: order 1 of v1. Declare s1 with v1 at B, which is covered, and then s2 with v1 at A, which
  isn't. Upgrade the unit to v2, with the right to downgrade to v1.
- Right answer: s1 is `downgrade`, and s2 is still `uncovered`. NOTES.md says that a unit which
  replaces one that an upgrade consumed "goes to an installation that gave one up".
- What it did: s1 is `uncovered`, and s2, which is later and gave up nothing, is `downgrade`. With A
  and B exchanged, s1 keeps its license.
- It happens within one subsidiary too. Order 1 of v2 with the right to v1, declare s1 with v2 and
  then s2 with v1, and upgrade to v3 with the right to both. s1 loses its license to s2.
- The total shortfall is right, but it's charged to another subsidiary or edition. NOTES.md does leave
  open who goes without when different ones compete, but in its rule for a *further* unit, and it
  says that a replacement isn't one.

**2. A blank character lets an order be entered twice (minor).**
- Input: enter an order with the reference `"PO-1"`, and then one with `"PO-1\u2800"`. U+2800 is the
  braille blank, which shows as empty space.
- Right answer: 400, as for U+200B and U+3164. NOTES.md says that a name with a character that can't
  be seen is refused.
- What it did: 201, so both orders are in force. A reference of just `"\u2800"` gets 201 too.

### For the owner to decide

NOTES.md describes each of these, so they look deliberate. I saw each, and each could hurt.

1. **Correcting an old upgrade can still close a true-up that nobody bought.** Order 10 of v1, and
   upgrade 5 to v2. Declare 8 of v2, and sign an audit, which asks for 3. Enter the corrected copy of
   the upgrade first, and then void the original. The true-up is `closed`, by the copy, and we're
   still 3 short. The only sign is `outdated` true on its line. Rule 11 says that a correction closes
   nothing "in any sequence", but the rule that an outdated line keeps its closings wins.
2. **After a move, a true-up asks for the wrong subsidiary.** Declare v1 at A, sign an audit, and move
   it to B. An order of 1 for A only closes the line, and covers nothing. If it's for B only instead,
   it covers the installation, and the line stays open. The true-up doesn't mention the move.
3. **A draft can be signed after a move has made it wrong.** Order 1 of v1 for A only, declare v1 at A,
   take an audit, and move it to B. Signing gives 204, with nothing to buy, and the live shortfall is 1.
4. **Moving back doesn't undo a mistaken move.** Order 1 of v1 for A only, and declare s1 and then s2
   at A. Move s1 to B, and back. s2 now has the license, and s1 is `uncovered`.

## 2027-01-07, a second review, at bccb992 (the same code)

One more bug, in what closes a true-up. The two above are still open. Subsidiaries, editions and
lines are as above, and an installation is at A unless it says otherwise.

### What I tried, on the running server

- 7,100 random histories after a signed audit, mostly of upgrades that may lose rights, comparing the
  true-up with the live shortfall. Until a line was outdated, it never asked for more than was missing,
  and no outright purchase closed a line without covering more.
- 1,900 pairs of histories that upgrade the same units in one step and in two. 23 showed the bug.
- Databases that four earlier releases wrote, and one that went through all four. Evidence, orders and
  closings read the same on this release, and later orders, voids and moves worked.
- Two copies on one database, racing with one `Idempotency-Key`, to upgrade one line, to take one name,
  to sign and discard one draft, and as two admins who revoke each other. Also one key at two accounts.
- Cutting the database connections every 0.4 s during 1,800 orders, with retries. Each was saved once.
- Restoring a dump into a database with Seoul's time zone, and another date style and isolation level.
- True-ups of up to 120,000 lines, an order against six of them (37 s), each evidence filter at that
  size, and a page of evidence from 6,400 lines that had each been upgraded seven times.

### Bug

**1. Upgrading in two steps closes a true-up that upgrading in one leaves open.**
- Input: order 2 of v1. Declare v1 on s1 at A, s2 at B and s3 at A, one at a time. Sign an audit, which
  asks for 1 at A. Upgrade 1 unit to v2. Then upgrade that unit to v3, for A only, with the right to
  downgrade to v1.
- Right answer: `open`, with 1 outstanding, as it is when the unit goes straight to that v3 line.
  NOTES.md says that "going to v2 with no downgrade right, and then to v3 with one, closes no more
  than going straight to v3".
- What it did: the second upgrade made it `closed`. There are still 2 units for 3 installations, and
  the live shortfall is 1, as at the audit. With A and B exchanged, it stays `open`.
- It happens within one subsidiary too. Order 2 of v2 with the right to v1, declare v1, v2 and v1, one
  at a time, and sign. Upgrade 1 unit to v3, and then to v4 with the right to v1 alone. It's `closed`,
  and going straight to v4 leaves it `open`.
- The first step can break that rule as well. Order 1 of v1, declare v1 and v2, and sign, which asks for
  1 of v2. Upgrade to v2, which closes the line, and then to v3 with the right to v1 alone. It stays
  `closed`, with the very installation that it asked for uncovered. Going straight leaves it `open`.
  Here the rule conflicts with "a true-up never grows", so the owner has to say which wins.

### For the owner to decide

NOTES.md describes each of these, so they look deliberate. I saw each, and each could hurt.

1. **A unit closes one line, and then another once it's upgraded.** Declare 5 of v1 and 5 of v2, and
   sign an audit, which asks for all 10. Order 5 of v1, and upgrade them to v2. The true-up is `closed`,
   with 5 usable units, and every v1 is uncovered. So consumed units still close the v1 line, though
   SPEC.md says that they cover nothing. Only the live reports show it.
2. **A revocation can fail, and not just wait.** With 120,000 installations, an audit takes 10 s. Send
   24 at once with one token, and revoke it a second later. The revocation got 503 after 30 s, and all
   24 were saved. Behind 300 callers whose changes took 0.3 s each, one worked in 2 s.
3. **A signed audit doesn't show that its order is void.** Order 1 of v1, declare v1, sign, and void the
   order. The audit has `shortfall` 0 and its true-up is `closed`, while the live shortfall is 1.
   README.md says to take a new audit, but only the void of an upgrade gives a sign of that.
4. **A purchase that's dated in the future counts today.** An order with `purchased_on` mistyped as
   `"2072-01-07"` gets 201 and closes a true-up, and an audit is signed with that date in its evidence.
