# Notes

## Rules that must always hold
1. A license unit covers at most one installation.
2. A unit that an upgrade consumed covers nothing, and no unit is consumed twice.
3. An installation is only covered by a license for its edition, or one with the right to downgrade
   to it, that its subsidiary is permitted to use.
4. We're never told to buy more than we have to: no other assignment leaves fewer units missing.
5. A signed audit's evidence, including its cores and subsidiaries, never changes, whatever is bought,
   declared, resized, moved or retired later.
6. A true-up line is only closed by purchases that cover it, and never by more than it asked for.
7. Only purchasing enters orders, only auditors sign, only an admin moves an installation, and a
   system owner sees no other subsidiary's installations.
8. Buying outright, with no upgrades, exactly what a true-up shows as outstanding closes it, unless an
   order that was in force at the audit has since been voided.
9. An order never closes more units of a true-up than it bought, and one that can cover none of the
   audit's installations closes nothing.
10. Once a token has been revoked or replaced, nothing more is saved with it.
11. If nothing else has been entered since an audit, voiding an order and entering its copy, in either
    sequence, never leaves an open true-up `closed`. Copies that each follow their void close none of
    it, however many orders are corrected. A copy that comes first counts as a purchase until the
    void, which reopens what it closed, except for a product that the order upgraded. Those lines
    keep their closings, and they and the true-up are `outdated`.
12. An outdated line's `outstanding` never falls.
13. An installation only shows as covered when it has every unit that it needs. It never has more.
14. A move never adds or removes an installation, or changes how many units one needs.
15. A system has each edition once at its subsidiary. Stored names that have only come to match since
    they were declared all stay, as README.md says.
16. A move that's refused changes nothing.
17. An order or a void leaves no installation with fewer units, if the lines in force can give every
    installation as many as it had.

## Other rules
Accounts
- Account 1's only token is `ADMIN_TOKEN`, so the routes that replace and revoke tokens refuse it.
- Revoking a token waits for a change that it's already making. Those that are queued get 401.
- A revocation may wait behind a long queue of changes, since about 14 use up the write connections.
- Rule 7 hides other subsidiaries' systems, editions and licenses. An owner can still tell from gaps
  in ids how many the others have declared, and from their own coverage that shared units are taken.

Rights
- An edition's rank grants nothing. A line covers an older edition only if it lists it.
- An upgrade names one older line of the same product, and consumes a unit of it for each of its
  own. It has just the rights entered on it, and can be upgraded in turn.
- An upgrade takes spare units first. It may take those in use, which can leave installations
  uncovered.
- Licenses don't expire, and count from when they're entered, whatever `purchased_on` says.
- An order on file stays in force, even if its date would be refused today.
- `"all"` includes subsidiaries that are added later.
- No two orders in force have the same reference. A void order stays on file, gives back what its
  upgrades consumed, and frees its reference. One that another order upgrades can't be voided.

Installations
- The shortfall is counted in units, and not in won. It's the fewest that can be missing, even if
  that leaves installations partly covered.
- A second instance of an edition on one system needs a system name of its own.
- Any owner at a subsidiary may retire or resize its installations.
- No unit moves unless it's consumed, voided or freed, or rearranging covers more units or replaces
  one that an upgrade, a void or a move took.
- Units that an upgrade or a void takes from installations are replaced, from any line in force,
  directly or by rearranging, before any that was already missing is supplied. If not all can be, as
  few as possible are lost, and which installations lose them isn't specified.
- Among installations of one edition at one subsidiary, each further unit goes to the earliest
  declared that lacks any. Where different ones compete for a unit, which goes without isn't
  specified.
- A unit that replaces one which was consumed, voided or moved by a rearrangement isn't a further
  unit. It goes to an installation that gave one up, even if an earlier one lacks units.
- A resized installation keeps its place among the earliest declared, and as many units as it had and
  still needs. Growing never leaves another with fewer.
- One that shrinks gives up the units that others can use, and otherwise those of its newest lines.
- A resize whose `cores` is out of range gets 400 before its installation is looked for.
- A moved installation keeps its id, its declaration and its place among the earliest declared. It
  keeps each unit whose line permits its new subsidiary, and gives up the others.
- What it gives up is replaced, from spare units or by rearranging, before any installation that was
  waiting gets a unit, even an earlier one. A move never leaves another installation with fewer.
- A move is refused for its role (403), a body that can't be read (400), an unknown or retired
  installation (404), an unknown subsidiary (400) and a name that's taken there (409), in that order.
  One to where the installation already is changes nothing.
- Names and references can't be changed. README.md says when two are the same.

Audits and true-ups
- An audit covers the whole company, as it was when the draft was taken. Later declarations, resizes,
  moves and retirements don't stop it from being signed, but entering or voiding any order does.
- A true-up is closed against the sizes and subsidiaries in its audit. The rules below hold unit by
  unit, so "an installation" there is each unit that a per-core one needs.
- A signed audit is a frozen copy. It doesn't pin the live assignments, which go on being
  rearranged.
- A true-up asks for the installed edition, for the subsidiary that had it in the audit. If it has
  moved since, a purchase for just that subsidiary closes the line, and leaves it uncovered today.
- Only orders entered after the audit close its lines. Retiring, resizing or moving an installation
  closes nothing.
- The service decides what an order closes, from the rights that were bought.
- An order closes what its own units let the audit's installations newly cover, directly or by
  freeing another unit. They go first to installations that the void of an order from before the
  audit left uncovered, then to the lines for its own editions, and then to the others.
- The unit that closes a line needn't go to that line's installation. One that another subsidiary
  has declared since may get it, and the live shortfall then shows the one that's uncovered.
- Once an upgrade that was in force at an audit is voided, that true-up's lines for the upgrade's
  product are outdated, for good. An unsigned audit's lines show that too.
- For a void from before there were outdated lines, the times when the void and the audit were
  requested say which came first. Such a line keeps all that had closed it, even after the void.
- Spare units may stand in for a void order's. If an order upgrades those, its upgrades first make
  up for them, directly or by freeing another unit.
- An upgrade after the audit never adds to what it takes to close the true-up. Its own units go
  first to what their old units covered, where their rights allow, and only the rest close lines.
- Units that are upgraded again go first to the installations that their earlier upgrades left
  without a unit, directly or by freeing another unit. Only the rest close lines.
- For an installation that the latest upgrade uncovers, they first free a unit of any line that they
  came from, as they would by going straight from it.
- What an earlier step closed stays closed, even if going straight would have closed less.
- An installation that an upgrade after the audit leaves without a unit, once the spare ones are
  used, takes none that are bought outright, in that order or a later one, unless upgrading its own
  unit again frees one. It makes no difference whether it's retired, or whether the audit or an order
  since had covered it.
- A true-up never grows. What's uncovered later, as by an upgrade, shows in the live shortfall.
- Each signed audit has its own true-up. If two list the same shortfall, one purchase closes both.
- Voiding an order reopens what it closed, and what the later orders close is worked out again. An
  outdated line only loses the void order's own closings.
- True-ups that earlier rules worked out aren't worked out again, since auditors have seen them. An
  order keeps what it closed until a void reopens that, as above.
- A closing that's deleted by hand in the database reopens its line. No route does that.
