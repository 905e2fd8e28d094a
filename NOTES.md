# Notes

## Open questions
- **Does a signed audit pin the live assignments?** It's read as a record: the audit keeps its own
  copy for good, and the live assignments go on being rearranged. Pinning them would make a later
  shortfall larger than the rights require.
- **Who says which true-up line a purchase closes?** The service does, from the rights that were
  bought, so a line can't be closed by something that doesn't cover it.
- **Is the smallest shortfall counted in units or in won?** In units. The spec gives no prices.

## Rules that must always hold
1. A license unit covers at most one installation.
2. A unit that an upgrade consumed covers nothing, and no unit is consumed twice.
3. An installation is only covered by a license for its edition, or one with the right to downgrade
   to it, that its subsidiary is permitted to use.
4. We're never told to buy more than we have to: no other assignment leaves a smaller shortfall.
5. A signed audit's evidence never changes, whatever is bought, declared or retired later.
6. A true-up line is only closed by purchases that cover it, and never by more than it asked for.
7. Only purchasing enters orders, only auditors sign, and a system owner sees no other subsidiary's
   installations.
