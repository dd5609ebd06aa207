# Notes

## Open questions
- Does a `--first` building also need a way in, before others go ahead for its sake? Going ahead
  may load its own phase too, so it can bring on one that has no way in. It's taken not to: for the
  named building, the only test is whether going ahead would bring it on.

## Rules that must always hold
1. A switch closes only if the predicted load, surges included, fits its phase's limit.
2. A switch closes only if the phases stay within the allowed imbalance, whichever of the
   unconfirmed buildings turn out to be drawing.
3. A switch that doesn't answer counts as drawing its full load until it's checked.
4. Every building appears exactly once in the final account.
5. The account never says that a building has power, or is off, unless that's known.
6. Nobody is left off for lack of room while there's room for them. This doesn't cover a building
   that has used its three attempts.
7. No estimate ever falls during a run, and none is below the building's listed surge or a peak
   that its own meter has shown.
8. If no building surges or settles above its listed surge, the generator never goes past its
   limits.
9. One building alone never takes another's estimate above twice its listed surge.
10. No run loses or lowers a logged peak, however it ends: the file is always the old logbook or the
    new one, whole.
11. No estimate is below its building's logged peak.
12. While the building that `--first` names is starting, no other switch is told to close.
13. Of two buildings that a run leaves off for lack of room, the one that had the higher turn still
    has.
14. Every building that was typed in the list is in the account, or the list is refused.
15. Nobody but the named building passes one that fits and is ahead of them on their phase.
16. On a true list with no faults, timing aside, naming a building never costs it its power. If it's
    left off anyway, naming it changes nobody's.

## Other rules
- A surge counts toward the imbalance. So a building whose surge is more than the allowed imbalance
  can only start once both other phases are well ahead of its own.
- A switch that doesn't answer, or a building that's still starting, counts in full on its own
  phase, but no other phase may lean on it for balance.
- A silent switch's full load is the surge that was predicted when it was told to close. It isn't
  raised if its kind's estimates rise later, and nor is that of a building with no meter.
- No switch closes while the supply is outside its limits, even if that might help.
- No margin is added for surges above their estimates, so the operator should leave one in
  `--limit`.
- Each phase starts its buildings by priority, then highest turn in the logbook, then largest listed
  surge, then the list's order.
- A building that has to wait holds up those behind it on its phase, unless the loads that are there
  for good leave its surge no room under the limit. They go ahead only when nothing is starting and
  no phase's next building fits. That's for the sake of the first in order that holds up its phase:
  the first that fits starts on each of the other two phases, or failing that, on its own.
- A building whose estimate is above the allowed imbalance holds up its phase, or has others go
  ahead for its sake, only while it has a *way in*. That means it would come to fit if the starts
  under way settled at their listed `amps`, and the other two phases' waiting buildings then did so
  one by one, each time the first in order that fits. Without one, it still starts if room appears.
- In looking ahead, a switch that's still being checked is a start under way, and a building that's
  being opened draws nothing and isn't yet waiting.
- The building that `--first` names comes ahead of that order, on all three phases. Each of its
  attempts begins only when nothing else is under way. The others then wait until its start has
  ended, the checks on its silent switch are over, or it has been opened again.
- If the named building doesn't fit yet, one building may go ahead on each of the other two phases,
  or failing that, one on its own. It's tried again when those starts have ended. That's done only
  while it would bring the building on, going by the current estimates and the listed `amps`.
- Otherwise the others start exactly as if nobody were named, with the named building in its usual
  place. That's judged afresh after all news. Either way, it starts alone as soon as it fits.
- `--first` is refused before any switch moves if it's given twice, or if its name isn't in the
  list, and the message then repeats the name. Neither the account nor the logbook says who was
  named.
- The first building of a kind starts without the rest of its kind, whatever the logbook holds. If
  its switch is silent, they wait until the checks on it are over. Blank kinds are one kind. A
  building that fits, and waits only for the first of its kind, keeps its place.
- When a start ends, its share is its peak as a percentage of its listed surge, rounded up. What it
  settles at, or whether it settles, makes no difference. A building that starts more than once has
  one share, its worst.
- A kind's percentage is the greatest of 100, the worst share among its buildings up to 200, and the
  second-worst share however high. A progress line tells of each change in it.
- A building's estimate is the greatest of its listed surge times that percentage, rounded up, its
  own highest peak in this run, and its floor. The percentage comes from this run's meters alone.
- A building's floor is its logged peak. If it has none, its floor is its listed surge times its
  kind's logged percentage, rounded up. That follows the same rule as the other percentage, with
  each share taken from a logged peak and today's listed surge. Only buildings in today's list count
  toward it.
- A start whose peak is 0 A, or whose meter never answered, leaves its kind's estimates as they
  were. If it was the first of its kind, the next one starts without the rest too.
- Nothing closes while a building that surged above its prediction has yet to settle.
- A meter has settled when three readings in a row are equal, with none missed between them. After
  20 tries without that, the building keeps its power, stays counted at its surge, and balances
  nothing.
- A silent switch is checked up to four times. If it never answers, it's counted for the rest of the
  run, and listed as unknown.
- A switch ignores an order that's older than one it has seen, so a check can't be overtaken.
- A building that ends up drawing more than was predicted is opened again if its own phase could be
  over the limit or too far ahead. It then waits for room for what it really drew.
- Opening a building doesn't wait for the other phases to settle.
- If a building is left off for lack of room and its estimate is above its listed surge, its row
  gives both, as in "with its 60 A surge (listed as 30 A)".
- A switch is told to close at most three times. A building that's opened again on its third attempt
  stays off even if room is found later, and the account says what it drew.
- Currents are whole amps, up to 1,000,000. `--speed` goes up to 1,000.
- Names and kinds are compared without regard to case, or to invisible characters such as direction
  marks. Any run of spaces, of whatever sort, compares as one plain space, and a tab is such a
  space. That holds in the list, the logbook and `--first`, and changes no spelling that's printed
  or saved.
- A list with an unknown column, a repeated name or a surge below its `amps` is refused before any
  switch moves.
- So is a list with a line break anywhere in a cell, even in a heading. Unicode's other line breaks,
  such as U+2028, count too. The message gives the line where that row begins.
- SIGTERM and SIGHUP act as Ctrl-C does, and the program then ends by that signal.
- The logbook is read as the list is, apart from the check for line breaks: a CR or LF in a row is
  refused as a bad cell. Names are matched as the list compares them. In `peak` and `turn`, 0 or a
  blank means none, and a building with no row has neither. A turn has no upper limit.
- A logbook that's missing, or has nothing but white space, is empty. One that can't be read, or has
  a missing or unknown column, a bad cell or a repeated name, is refused before any switch moves,
  and left untouched. The message names the file, and the line of a bad row.
- The buildings whose rows in the account blame a lack of room get new turns, in the order of their
  old ones. Those with the lowest get one more than the highest anywhere in the logbook, those with
  the next lowest two more, and so on. Every other turn stays. So a run that's stopped changes no
  turn.
- The logbook is written after every run that wasn't refused, just before the account is printed.
  Each peak becomes the greater of the logged one and this run's highest, even if the meter never
  settled or the building was opened again.
- Old rows keep their order and their names' spelling, and stay even if the building isn't in
  today's list. Every listed building without a row gets one at the end, in the list's order. The
  columns are written as `name,peak,turn`, with 0 for none.
- If the logbook can't be written, the account is still printed, a message names the file, and the
  exit code is 3. A missing folder isn't created.
