# Notes

## Open questions
- **Does a surge count toward the imbalance?** Taken as yes. So a building whose surge is more than
  the allowed imbalance can only start once both other phases are well ahead of its own.
- **Can a switch that doesn't answer balance the other phases?** Taken as no. It counts in full on
  its own phase, but it may be open, so no other phase may lean on it. The same goes for a building
  that's still starting.
- **What is a silent switch's "full load"?** Taken as the surge that was predicted when it was told
  to close, since that order may land at any moment.
- **May a switch close while the supply is already outside its limits, if that might help?** Taken
  as no.

## Rules that must always hold
1. A switch closes only if the predicted load, surges included, fits its phase's limit.
2. A switch closes only if the phases stay within the allowed imbalance, whichever of the
   unconfirmed buildings turn out to be drawing.
3. A switch that doesn't answer counts as drawing its full load until it's checked.
4. Every building appears exactly once in the final account.
5. The account never says that a building has power, or is off, unless that's known.
6. Nobody is left off for lack of room while there's room for them.
7. A surge that has been seen is never forgotten: estimates don't fall below it.
