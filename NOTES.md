# Notes

## Rules that must always hold
1. A switch closes only if the predicted load, surges included, fits its phase's limit.
2. A switch closes only if the phases stay within the allowed imbalance, whichever of the
   unconfirmed buildings turn out to be drawing.
3. A switch that doesn't answer counts as drawing its full load until it's checked.
4. Every building that was typed in the list appears exactly once in the final account, or the list
   is refused.
5. The account never says that a building has power, or is off, unless that's known.
6. Nobody is left off for lack of room while there's room for them. This doesn't cover a building
   that has used its three attempts.
7. No estimate ever falls during a run, and none is below the building's listed surge, its logged
   peak or a peak that its own meter has shown.
8. If no building surges or settles above its listed surge, the generator never goes past its
   limits.
9. One building alone never takes another's estimate above twice its listed surge.
10. A logbook serves one run at a time. Used that way, no run loses or lowers a logged peak, however
    it ends: the file is always the old logbook or the new one, whole.
11. While the building that `--first` names is starting, no other switch is told to close. On a true
    list with no faults, timing aside, naming it never costs it its power, and changes nobody's if
    it's left off anyway.
12. Of two buildings that a run leaves off for lack of room, the one that had the higher turn still
    has.
13. Nobody but the named building passes one that fits and is ahead of them on their phase.

## Other rules

### Switches and meters
- A building that's still starting counts for its whole surge on its own phase, toward the imbalance
  too, but no other phase may lean on it for balance.
- A silent switch counts in the same way, at the surge that was predicted when it was told to close,
  even if its kind's estimates rise later. It's checked up to four times, and is a start under way
  until those checks are over. If it never answers, it's counted for the rest of the run, and listed
  as unknown.
- A switch ignores an order that's older than one it has seen, so a check can't be overtaken.
- A meter has settled when three readings in a row are equal, with none missed between them. After
  20 tries without that, the building keeps its power, and counts as a silent switch does, or at its
  peak if that's higher.
- No switch closes while the supply is outside its limits, even if that might help, or while a
  building that surged above its prediction has yet to settle.
- A building that ends up drawing more than was predicted is opened again if its own phase could be
  over the limit or too far ahead. It then waits for room for what it really drew.
- A switch is told to close at most three times. A building that's opened again on its third attempt
  stays off even if room is found later, and the account says what it drew.

### The order of starts
- Each phase starts its buildings by priority, then highest turn in the logbook, then largest listed
  surge, then the list's order.
- The first building of a kind starts without the rest of its kind, whatever the logbook holds.
  Blank kinds are one kind. A building that fits, and waits only for that, keeps its place.
- A building that doesn't fit *holds up* those behind it on its phase, unless the loads that are
  there for good leave its surge no room under the limit. If its estimate is above the allowed
  imbalance, it also needs a way in. One that holds nobody up still starts if room appears.
- A building has a *way in* if it would come to fit once the starts under way had settled, and the
  other two phases' waiting buildings then did so one by one, each time the first in order that
  fits.
- When nothing is under way and no phase's next building fits, others *go ahead* of the first in
  order that holds up its phase. The first that fits starts on each of the other two phases, or
  failing that, on its own.
- The building that `--first` names holds up all three phases while it's under way, and while it
  fits or going ahead of it, a group at a time, would bring it on. That's the only test, so it needs
  no way in, and it's judged afresh after all news. Otherwise the building has its usual place. Each
  of its attempts begins only when nothing else is under way, and lasts until its start has ended or
  it has been opened again. The account doesn't say who was named.
- Looking ahead goes by the current estimates, and takes each start to settle at its listed `amps`.
  A building that's being opened draws nothing, and isn't yet waiting.

### Estimates
- When a start ends, its *share* is its peak as a percentage of its listed surge, rounded up,
  whether or not it settled. A building that starts more than once has one share, its worst. A start
  whose peak is 0 A, or whose meter never answered, has no share, so if it was the first of its
  kind, the next one starts without the rest too.
- A kind's percentage is the greatest of 100, the worst share among its buildings up to 200, and the
  second-worst share however high. A progress line tells of each change in it.
- A building's estimate is the greatest of its listed surge times that percentage, rounded up, its
  own highest peak in this run, and its floor. The percentage comes from this run's meters alone.
- A building's *floor* is its logged peak. If it has none, its floor is its listed surge times its
  kind's logged percentage, rounded up. That follows the same rule as the other percentage, with
  each share taken from a logged peak and today's listed surge. Only buildings in today's list count
  toward it.

### The list and the options
- Currents go up to 1,000,000 A, and `--speed` up to 1,000.
- Names and kinds are compared without regard to case, or to invisible characters such as direction
  marks. Any run of spaces, of whatever sort, compares as one plain space, and a tab is such a
  space. That holds in the list, the logbook and `--first`.
- Every refusal comes before any switch moves. One for a `--first` name that isn't in the list
  repeats the name.
- A list is refused if it has an unknown column, a repeated name or a surge below its `amps`.
- The line breaks for which a list is refused include those in a heading, and Unicode's others, such
  as U+2028. The message gives the line where that row begins.
- SIGTERM and SIGHUP act as Ctrl-C does, and the program then ends by that signal.

### The logbook
- It's read as the list is, apart from the check for line breaks: a CR or LF in a row is refused as
  a bad cell. A building with no row has neither a peak nor a turn.
- A logbook that's missing, or has nothing but white space, is empty. One that can't be read, or has
  a missing or unknown column, a bad cell or a repeated name, is refused and left untouched. The
  message names the file, and the line of a bad row.
- Only the buildings whose rows in the account blame a lack of room get new turns, in the order of
  their old ones. Those with the lowest get one more than the highest anywhere in the logbook, those
  with the next lowest two more, and so on. A turn has no upper limit.
- It's written after every run that wasn't refused, just before the account is printed. Each peak
  becomes the greater of the logged one and this run's highest, even if the meter never settled or
  the building was opened again.
- Old rows keep their order and their names' spelling, and stay even if the building isn't in
  today's list. Every listed building without a row gets one at the end, in the list's order. The
  columns are written as `name,peak,turn`, with 0 for none.
- If it can't be written, the account is still printed, and a message names the file. A missing
  folder isn't created.
