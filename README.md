# Bring the Block Back

Reconnects a neighborhood's buildings to a generator in overlapping steps, allowing for starting
surges and keeping its three phases balanced. It closes simulated remote switches, watches the
meters settle and revises its surge estimates as it goes. It ends with who has power, who was left
off and why, and whose switch has to be checked by hand.

## Running it

    stet build
    tmp/main examples/mar-mikhael.csv --limit 160 --imbalance 60 --speed 10

`--limit` is the most that one phase may carry, and `--imbalance` the most that one may be ahead of
another, both in amps. Without `--speed`, it runs in real time. Progress goes to standard error, and
the account to standard output:

    Has power (33)
      Clinic             A  draws 18 A
      …
    Left off (2)
      Print shop  B  its switch was still open after 3 attempts
      Hotel lift  A  with its 140 A surge, phase A could reach 254 A (limit 160)

    Unknown, so treat as live and check by hand (1)
      Church hall  C  its switch didn't answer; counted as 8 A

If the meters or the logbook have raised an estimate that keeps a building off, its row gives the
listed figure too, as in `with its 60 A surge (listed as 30 A)`. NOTES.md has the rule for
estimates.

It exits with 0 if everyone has power and the generator kept within its limits, 1 if not, 2 for a
mistake in the options, the list or the logbook, and 3 if the account or the logbook couldn't be
written. Ctrl-C closes nothing more, sees out what's under way, writes any logbook and prints the
account. A second Ctrl-C ends it at once, and leaves the logbook as it was.

## One building first

When one building can't wait, name it with `--first NAME`. It goes ahead of every priority and turn,
and has the generator to itself until its start has ended. Then the run goes on as usual:

    $ tmp/main examples/mar-mikhael.csv --limit 160 --imbalance 60 --first "ice cream parlor"
       0.0s  Closing Ice cream parlor (24 A on C)
       4.6s    Ice cream parlor settled at 8 A, after a peak of 20 A
       4.6s  Closing Clinic (36 A on A), Care home (34 A on B), Pharmacy (20 A on B)
       …

- A name that isn't in the list, or a second `--first`, is refused with exit code 2.
- Each of its attempts goes first and alone. If its switch is silent, the others wait until the
  checks on it are over.
- **It still has to fit the limits.** If its surge needs load on the other phases to balance it,
  others go ahead a few at a time, and it starts alone as soon as it fits. If it never does, it's
  left off like any other.
- The logbook doesn't remember that it was named.

## The list

A CSV file with a row for each building. The first four columns are required.

| Column | Meaning |
|-|-|
| `name` | Different for each building |
| `phase` | `A`, `B` or `C` |
| `amps` | What it draws once settled, in whole amps |
| `surge` | What it's expected to draw at first |
| `kind` | Any word. What one building's meter shows revises the estimates for its kind |
| `priority` | `high`, `normal` (the default) or `low` |
| `real_amps`, `real_surge` | What it really draws, if that's different. Only the simulation sees these |
| `fault` | For the simulation too: `lost_order`, `lost_reply`, `mute` (obeys but never answers), `dead`, `jammed`, `no_meter` or `flicker` (the meter never settles) |

## The logbook

With `--log FILE`, each run goes by what earlier ones found. The file is read before any switch
moves, and written when the run ends. Here are two outages in a row, on a list whose surges are too
low:

    $ tmp/main examples/outgrown.csv --limit 80 --imbalance 80 --speed 10 --log tmp/log.csv
    …
    Simulated peaks: 110 A on A, 0 A on B, 0 A on C; widest gap 110 A
    WARNING: the generator went past its limits, as the estimates were too low

    $ cat tmp/log.csv
    name,peak,turn
    Bakery,50,0
    Water pumps,60,0

    $ tmp/main examples/outgrown.csv --limit 80 --imbalance 80 --speed 10 --log tmp/log.csv
    …
    Simulated peaks: 70 A on A, 0 A on B, 0 A on C; widest gap 70 A

- `peak` is the most that the building's meter has ever shown, and its estimate is never below that.
  A building with no peak goes by those of its kind.
- `turn` rises when a building is left off for lack of room, and those left off together keep their
  order. Within a priority, the highest starts first, so whoever has been dark longest does.

You may edit the file between runs, and 0 or a blank means none. No run lowers a peak, so **when a
building has been repaired, lower its peak by hand.**

**A logbook serves one run at a time.** A run saves over whatever another run, or an edit, has put
in the file since it began.

## Limits

The generator's limits are kept for *predicted* loads. A building that surges above its estimate can
still take the generator past them, and the account then ends with a warning.

- A kind that really surges at more than double its listing is underestimated until a second
  building shows it.
- Two odd buildings can still keep their kind off.
- Opening a building while other phases are still starting can unbalance them.

## What's proved, and what isn't

The numbers are those of the rules in NOTES.md.

**Closing a switch (1, 2).** It's proved that a building is cleared to close only if, with its
latest estimate, every phase fits its limit and the allowed imbalance, whichever of the unsettled
buildings are drawing. The limits then keep holding for as long as no meter reads above what was set
aside. An order to close is sent only to a building that's reported as cleared. None is cleared
after a stop, while an unexpected surge has yet to settle, or more than three times. Until a kind
has been measured, none is cleared while another of that kind is under way.

**The named building (12).** It's proved that no other building is under way while the named one is
being closed, checked, watched or opened again. So no other is cleared to close. It's also proved
that whenever a group is chosen while it's waiting and there's room for it, nobody else is in that
group. Finding the building by its name and passing it to the dispatcher are only tested, as is who
goes ahead while it doesn't fit.

**Answers and readings (3, 5).** It's proved that a switch is taken as open or closed only if that
was its last answer, and that a call that times out is taken as no answer. Such a switch counts in
full, and balances nothing. Its count only falls once it's found open, or is found closed and its
meter settles. A meter settles only after three equal readings in a row, and the building then
counts for exactly that reading. Each order has a higher serial than the one before. That switches
ignore an older order is only tested, as is that a silent one is asked again and that a steady meter
does settle.

**Opening a building again.** It's proved that an order to open is sent only to a building that drew
more than was predicted, and only if its own phase, as counted when its start ended, was over the
limit or too far ahead.

**Room (6).** It's proved that after each decision, unless the run was stopped, either something is
still under way or no waiting building fits. The account blames a lack of room only if there's none.
A building that has used its three attempts is no longer waiting, so this doesn't cover it.

**Estimates (7, 9, 11).** It's proved that no estimate ever falls during a run, or is below the
listed surge or the building's logged peak. Every peak that a meter shows reaches the dispatcher,
and the building's estimate is never again below it. When a start ends, its whole peak counts toward
the building's share, and no share is more than its own meter has shown, rounded up. A kind's
percentage is exactly the greatest of 100, its worst share up to 200 and its second-worst share. An
estimate is above twice the listed surge only if the building drew that much itself, or two of its
kind each drew more than twice theirs, both in this run or both by the logbook. The floor of a
building that has a logged peak is exactly that peak. The exact floor of one that has none is only
tested. So is when a kind counts as measured, and that a share doesn't count until its start has
ended.

**A list that never understates a surge (8).** It's proved that at least the listed surge is set
aside for every switch that's told to close, and that the counted loads stay within the limits for
as long as no meter reads above its building's listed surge. That the simulated generator's real
loads then stay within them is only tested.

**The account (4, 5).** It's proved that the list's names are all different, and that each has
exactly one row. A building whose switch's position isn't known is listed neither as having power
nor as left off. Every row goes into the table under its heading, and that text is written to
standard output, or else the exit code is 3 (after a signal, the program ends by that signal
instead). Making it can't panic, short of a sum overflowing with trillions of buildings. The layout
of the table, which a library does, and the wording and figures in each row's last column are only
tested.

**The logbook (10, 13).** It's proved that a run which reaches its end with `--log` saves the
logbook once, or else the exit code is 3 (or it ends by its signal), and that no file is written in
any other way. What's saved is the logbook that was read, with no peak lowered, and each raised only
to its own building's highest in this run. Only a missing file is taken for empty without being
read. A building's turn changes only if it's left waiting for lack of room in a run that wasn't
stopped, and it's then above every turn that was logged. Of two such buildings, the one that had the
higher turn still has, and a tie stays a tie. Reading the file's text and writing it back are only
tested, including the rows' order and spelling, as is that the new turns follow on from the highest
with no gaps. That a save is whole comes from Stet's library, and is tested with kills, power cuts
and a failing disk.

**Between the tasks.** The proofs cover one building's task, and one call of the dispatcher, at a
time. It's only tested that tasks are woken when their turn comes, that the run ends once nothing is
under way and no sooner, that Ctrl-C and the logbook reach the dispatcher, and that the account and
the new logbook are made from the dispatcher as the run left it.

Also only tested: the rest of reading the list and the options, including which cells count as the
same name or kind; the order of starts; the progress lines and the totals below the account; the
other exit codes; and the simulation. The tests include generated blocks, true and wrong, 3,000
buildings, a logbook of 100,000 rows, and a link that loses, delays and strands calls while
buildings are opened again and the run is stopped.
