# Notes

## Rules that must always hold
1. A license unit covers at most one installation.
2. A unit that an upgrade consumed covers nothing, and no unit is consumed twice.
3. An installation is only covered by a license for its edition, or one with the right to downgrade
   to it, that its subsidiary is permitted to use.
4. We're never told to buy more than we have to: no other assignment leaves fewer units missing.
5. A signed audit's evidence, including its cores and subsidiaries, never changes, whatever is bought,
   declared, resized, moved or retired later.
6. A true-up line is only closed by purchases that cover it, and never by more than it asked for.
7. Only purchasing enters orders, only auditors sign, only an admin moves an installation, and a
   system owner sees no other subsidiary's installations.
8. Buying outright, with no upgrades, exactly what a true-up shows as outstanding closes it, unless an
   order that was in force at the audit has since been voided.
9. An order never closes more units of a true-up than it bought, and one that can cover none of the
   audit's installations closes nothing.
10. Once a token has been revoked or replaced, nothing more is saved with it.
11. If nothing else has been entered since an audit, voiding an order and entering its copy, in either
    sequence, never leaves an open true-up `closed`. Copies that each follow their void close none of
    it, however many orders are corrected. A copy that comes first counts as a purchase until the
    void, which reopens what it closed, except for a product that the order upgraded. Those lines
    keep their closings, and they and the true-up are `outdated`.
12. An outdated line's `outstanding` never falls.
13. An installation only shows as covered when it has every unit that it needs. It never has more.
14. A move never adds or removes an installation, or changes how many units one needs.
15. A system has each edition once at its subsidiary, apart from stored names that have only come to
    match since they were declared.
16. A move that's refused changes nothing.
17. An order or a void leaves no installation with fewer units, if the lines in force can give every
    installation as many as it had. Otherwise as few as possible are lost, and it isn't specified whose.

## Other rules
Accounts
- Revoking a token waits for a change that it's already making. Those that are queued get 401.
- Despite rule 7, an owner can tell from gaps in ids how many installations the others have declared,
  and from their own coverage that shared units are taken.

Names and references
- They're shown as they were typed, and can't be changed.
- Comparing them ignores case, outer spaces and how Hangul is composed. A full-width letter, digit or
  mark (U+FF01 to U+FF5E) is the same as its ordinary form, and any run of spaces of any kind is the
  same as one. Other look-alikes stay different, such as a Cyrillic `О` and `O`, or `①` and `1`.
- One is refused if it has a character that Unicode calls ignorable, such as a zero-width space, or
  U+2800, U+FFFC, U+13441, U+13442, U+16FE4 or U+1D159. A font may show still others as blank.

Orders
- An edition's rank grants nothing. A line covers an older edition only if it lists it.
- `"all"` includes subsidiaries that are added later.
- An upgrade is from an older edition of the same product. It has just the rights entered on it, and
  can be upgraded in turn. It consumes spare units first, and then those in use.
- `purchased_on` is from 1970-01-01 to tomorrow in UTC. Whatever it says, licenses count from when
  they're entered, and don't expire.
- No two orders in force have the same reference. A void order stays on file, gives back what its
  upgrades consumed, and frees its reference. One that another order upgrades can't be voided.

Who gets a unit
- Rule 4 holds even if that leaves installations partly covered.
- No unit moves unless it's consumed, voided or freed, or rearranging covers more or replaces one.
  A signed audit doesn't pin the live assignments.
- A unit that an upgrade, a void, a move or a rearrangement takes from an installation is replaced if
  it can be, from any line in force, before any installation that was waiting gets one.
- Among installations of one edition at one subsidiary, each further unit goes to the earliest
  declared that lacks any. Where different ones compete for a unit, which goes without isn't specified.

Changing an installation
- Any owner at a subsidiary may retire or resize its installations.
- One that's resized or moved keeps its id, its declaration and its place among the earliest declared,
  and never leaves another with fewer units.
- A resized one keeps as many units as it had and still needs. One that shrinks gives up those that
  others can use, and otherwise those of its newest lines.
- A moved one keeps each unit whose line permits its new subsidiary. A move to where it already is
  changes nothing.
- A resize whose `cores` is out of range gets 400 before its installation is looked for.
- A move is refused for its role (403), a body that can't be read (400), an unknown or retired
  installation (404), an unknown subsidiary (400) and rule 15 (409 `already_declared`), in that order.

Audits and true-ups
- An audit covers the whole company, as it was when the draft was taken. Later declarations, resizes,
  moves and retirements neither stop it from being signed nor change its true-up. Entering or voiding
  any order makes a draft `stale`, so that it can't be signed.
- A true-up asks for the installed edition, and never grows. What's uncovered later, as by an upgrade,
  shows in the live shortfall alone. What an upgrade closed stays closed when it's upgraded again.
- Each signed audit has its own true-up. If two list the same shortfall, one purchase closes both.
- Voiding an order reopens what it closed, and what the later orders close is worked out again, except
  on outdated lines. An unsigned audit's lines show as outdated too.
- A closing that's deleted by hand in the database reopens its line. No route does that.

What an order closes
- An order that's entered after the audit closes what its own units let the audit's installations newly
  cover, directly or by freeing another unit. They have the sizes and subsidiaries that they had in the
  audit, and each unit that a per-core one needs counts as one. Live, the units may go to others.
- Where their rights allow, its units go in this order:
  - **To what its upgrades uncover.** An upgrade's units go to what their old units covered. Units that
    are upgraded again also go to what their earlier upgrades left without a unit, directly or by
    freeing one of any line. For what the latest upgrade uncovers, they free only the lines that they
    came from.
  - **To what the void of an order from before the audit uncovered.** Spare units may stand in for the
    void order's. If an order upgrades those, its upgrades make up for them, directly or by freeing.
  - **To the true-up's lines,** first for its own editions, and then for the others.
- An installation that an upgrade leaves without a unit, once the spare ones are used, takes none that
  are bought outright, then or later, unless upgrading its own unit again frees one. It makes no
  difference whether it's retired, or whether the audit or an order since had covered it.

What earlier releases stored
- Stored names all stay, even two that now match, and a new one that matches either is refused. One
  with a character that's now refused differs from the name without it.
- An order stays in force, even if its date would be refused today.
- An order keeps what earlier rules had it close until a void reopens that, since auditors have seen
  it. Those closings aren't checked against rule 9.
- For a void from before there were outdated lines, the times when the void and the audit were
  requested say which came first. Such a line keeps all that had closed it, even after the void.
