# Notes

## Open questions
- **May an owner infer anything about other subsidiaries?** Rule 7 is read as hiding their
  installations: systems, editions and licenses. Two things still show. Ids count up across the
  company, so a gap says how many the others have declared. And where subsidiaries share a line, an
  owner's coverage shows that others use its units. Random ids would hide the first. The second
  follows from rule 4.
- **Should the unit that closes a line go to that line's installation?** Today it needn't. If another
  subsidiary has declared one since the audit, a unit for all subsidiaries may go there, so the line
  is closed while its installation is uncovered. The live shortfall is the same either way, and shows
  it. Preferring the audited installation would only change which one is named.
- **Does a signed audit pin the live assignments?** It's read as a record: the audit keeps its own
  copy for good, and the live assignments go on being rearranged. Pinning them would make a later
  shortfall larger than the rights require.
- **Who says which true-up line a purchase closes?** The service does, from the rights that were
  bought, so a line can't be closed by something that doesn't cover it.
- **Is the smallest shortfall counted in units or in won?** In units. The spec gives no prices.
- **What did the old units cover, if they're upgraded twice?** What they covered before either
  upgrade. So going to v2 with no downgrade right, and then to v3 with one, closes no more of a
  true-up than going straight to v3.
- **Are true-ups that were worked out by earlier rules corrected?** No, since auditors have seen
  them. An order keeps what it closed until it, or an earlier order of the product, is voided. So
  void it and enter it again, or take a new audit.

## Rules that must always hold
1. A license unit covers at most one installation.
2. A unit that an upgrade consumed covers nothing, and no unit is consumed twice.
3. An installation is only covered by a license for its edition, or one with the right to downgrade
   to it, that its subsidiary is permitted to use.
4. We're never told to buy more than we have to: no other assignment leaves a smaller shortfall.
5. A signed audit's evidence never changes, whatever is bought, declared or retired later.
6. A true-up line is only closed by purchases that cover it, and never by more than it asked for.
7. Only purchasing enters orders, only auditors sign, and a system owner sees no other subsidiary's
   installations.
8. Buying exactly what a true-up shows as outstanding closes it, unless an order that was in force
   at the audit has since been voided.
9. An order never closes more units of a true-up than it bought, and one that can cover none of the
   audit's installations closes nothing.
10. Once a token has been revoked or replaced, nothing more is saved with it.
11. If nothing else has been entered since an audit, voiding any of its orders and entering the same
    lines again, in any sequence, closes none of its true-up.
12. An outdated line's `outstanding` never falls.

## Other rules
Accounts
- Account 1's only token is `ADMIN_TOKEN`, so the routes that replace and revoke tokens refuse it.
- Revoking a token waits for a change that it's already making. Those that are queued get 401.

Rights
- An edition's rank grants nothing. A line covers an older edition only if it lists it.
- An upgrade names one older line of the same product, and consumes a unit of it for each of its own.
  It has just the rights entered on it, and can be upgraded in turn.
- An upgrade takes spare units first. It may take those in use, which can leave installations
  uncovered.
- Licenses don't expire, and count from when they're entered, whatever `purchased_on` says.
- `"all"` includes subsidiaries that are added later.
- No two orders in force have the same reference. A void order stays on file, gives back what its
  upgrades consumed, and frees its reference. One that another order upgrades can't be voided.

Installations
- A system has each edition once at its subsidiary. Give a second instance a system name of its own.
- Any owner at a subsidiary may retire its installations.
- No assignment moves unless rearranging covers more, or its unit is consumed or voided.
- Among installations of one edition at one subsidiary, the earliest declared is the first to get a
  license. Where different ones compete for a unit, which stays uncovered isn't specified.
- Names and references can't be changed. README.md says when two are the same.
- A name with a character that can't be seen, such as a zero-width space, is refused.

Audits and true-ups
- An audit covers the whole company, as it was when the draft was taken. Later declarations and
  retirements don't stop it from being signed, but entering or voiding any order does.
- A true-up asks for the installed edition, for the subsidiary that has it.
- Only orders entered after the audit close its lines. Retiring an installation closes nothing.
- An order closes what its own units let the audit's installations newly cover, directly or by
  freeing another unit. They go first to installations that the void of an order from before the
  audit left uncovered, then to the lines for its own editions, and then to the others.
- Once an upgrade that was in force at an audit is voided, that true-up's lines for the upgrade's
  product are outdated, for good. An unsigned audit's lines show that too.
- For a void from before there were outdated lines, the times when the void and the audit were
  requested say which came first. Such a line keeps all that had closed it, even after the void.
- Spare units may stand in for a void order's. If an order upgrades those, its upgrades first make up
  for them, directly or by freeing another unit.
- An upgrade after the audit never adds to what it takes to close the true-up. Its own units go first
  to what their old units covered, where their rights allow, and only the rest close lines.
- An installation that such an upgrade leaves without a unit, once those that were already spare are
  used, takes none that are bought outright, in that order or a later one. It makes no difference
  whether it's retired, or whether the audit or an order since had covered it.
- A true-up never grows. What's uncovered later, as by an upgrade, shows in the live shortfall.
- Each signed audit has its own true-up. If two list the same shortfall, one purchase closes both.
- Voiding an order reopens what it closed, and what the later orders close is worked out again. An
  outdated line only loses the void order's own closings.
