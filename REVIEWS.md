# Reviews

## 2027-01-07, at 0b9619a (after moves were added)

Two bugs. Neither is a wrong shortfall for the rights entered, or a change to a signed audit.

Below, subsidiary A was added before B, and v1, v2 and v3 are one product's editions, oldest first.
A line is for all subsidiaries and has no downgrade right, unless it says otherwise.

### What I tried, on the running server

- 1,600 random histories (about 48,000 steps) of orders, upgrades, voids, declarations, resizes,
  moves, retirements and audits. After each change I compared the evidence, shortfall and true-ups
  with a matching of my own, and with NOTES.md's rules on who keeps a unit. That found bug 1 alone.
- 600 histories of true-ups: voiding orders and entering them again, upgrades that lose no rights,
  and a void against the same history without that order.
- Ten writers and four readers at once, 30 declarations queued behind a 17 s audit, strangers and
  wrong roles, repeated `Idempotency-Key`s, and a kill during a large order, then a restart and retry.
- Odd bodies, ids, dates, ranks, cursors and filters, and moves between names that should match.
- 420,000 installations, of 1,500 products, and moving one that has 1,024 lines. The slowest request
  was the void of an upgrade of 290,000 units, at 23 s.

### Bugs

**1. An upgrade that keeps the right to downgrade gives a covered server's license to another.**
- Input: order 1 of v1. Declare s1 with v1 at B, which is covered, and then s2 with v1 at A, which
  isn't. Upgrade the unit to v2, with the right to downgrade to v1.
- Right answer: s1 is `downgrade`, and s2 is still `uncovered`. NOTES.md says that a unit which
  replaces one that an upgrade consumed "goes to an installation that gave one up".
- What it did: s1 is `uncovered`, and s2, which is later and gave up nothing, is `downgrade`. With A
  and B exchanged, s1 keeps its license.
- It happens within one subsidiary too. Order 1 of v2 with the right to v1, declare s1 with v2 and
  then s2 with v1, and upgrade to v3 with the right to both. s1 loses its license to s2.
- The total shortfall is right, but it's charged to another subsidiary or edition. NOTES.md does leave
  open who goes without when different ones compete, but in its rule for a *further* unit, and it
  says that a replacement isn't one.

**2. A blank character lets an order be entered twice (minor).**
- Input: enter an order with the reference `"PO-1"`, and then one with `"PO-1\u2800"`. U+2800 is the
  braille blank, which shows as empty space.
- Right answer: 400, as for U+200B and U+3164. NOTES.md says that a name with a character that can't
  be seen is refused.
- What it did: 201, so both orders are in force. A reference of just `"\u2800"` gets 201 too.

### For the owner to decide

NOTES.md describes each of these, so they look deliberate. I saw each, and each could hurt.

1. **Correcting an old upgrade can still close a true-up that nobody bought.** Order 10 of v1, and
   upgrade 5 to v2. Declare 8 of v2, and sign an audit, which asks for 3. Enter the corrected copy of
   the upgrade first, and then void the original. The true-up is `closed`, by the copy, and we're
   still 3 short. The only sign is `outdated` true on its line. Rule 11 says that a correction closes
   nothing "in any sequence", but the rule that an outdated line keeps its closings wins.
2. **After a move, a true-up asks for the wrong subsidiary.** Declare v1 at A, sign an audit, and move
   it to B. An order of 1 for A only closes the line, and covers nothing. If it's for B only instead,
   it covers the installation, and the line stays open. The true-up doesn't mention the move.
3. **A draft can be signed after a move has made it wrong.** Order 1 of v1 for A only, declare v1 at A,
   take an audit, and move it to B. Signing gives 204, with nothing to buy, and the live shortfall is 1.
4. **Moving back doesn't undo a mistaken move.** Order 1 of v1 for A only, and declare s1 and then s2
   at A. Move s1 to B, and back. s2 now has the license, and s1 is `uncovered`.
