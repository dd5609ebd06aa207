# Bring the Block Back

Reconnects a neighborhood's buildings to a generator in overlapping steps, allowing for starting
surges and keeping its three phases balanced. It closes simulated remote switches, watches the
meters settle and revises its surge estimates as it goes. It ends with who has power, who was left
off and why, and whose switch has to be checked by hand.

## Running it

    stet build
    tmp/main examples/mar-mikhael.csv --limit 160 --imbalance 60 --speed 10

`--limit` is the most that one phase may carry, and `--imbalance` the most that one may be ahead of
another, both in amps. Without `--speed`, it runs in real time. Progress goes to standard error, and
the account to standard output:

    Has power (33)
      Clinic             A  draws 18 A
      …
    Left off (2)
      Print shop  B  its switch was still open after 3 attempts
      Hotel lift  A  with its 140 A surge, phase A could reach 254 A (limit 160)

    Unknown, so treat as live and check by hand (1)
      Church hall  C  its switch didn't answer; counted as 8 A

If the meters or the logbook have raised an estimate that keeps a building off, its row gives the
listed figure too, as in `with its 60 A surge (listed as 30 A)`. NOTES.md has the rule for
estimates.

It exits with 0 if everyone has power and the generator kept within its limits, 1 if not, 2 for a
mistake in the options, the list or the logbook, and 3 if the account or the logbook couldn't be
written. Ctrl-C closes nothing more, sees out what's under way, writes any logbook and prints the
account. A second Ctrl-C ends it at once, and leaves the logbook as it was.

## One building first

When one building can't wait, name it with `--first NAME`. It goes ahead of every priority and turn,
and has the generator to itself until its start has ended. Then the run goes on as usual:

    $ tmp/main examples/mar-mikhael.csv --limit 160 --imbalance 60 --first "ice cream parlor"
       0.0s  Closing Ice cream parlor (24 A on C)
       4.6s    Ice cream parlor settled at 8 A, after a peak of 20 A
       4.6s  Closing Clinic (36 A on A), Care home (34 A on B), Pharmacy (20 A on B)
       …

- A name that isn't in the list, or a second `--first`, is refused with exit code 2.
- Each of its attempts goes first and alone. If its switch is silent, the others wait until the
  checks on it are over.
- **It still has to fit the limits.** If its surge needs load on the other phases to balance it,
  others go ahead a few at a time, but only while that would bring it on. Otherwise they start as if
  nobody were named. Either way, it starts alone as soon as it fits. If it never does, it's left off
  like any other.
- The logbook doesn't remember that it was named.

## The list

A CSV file with a row for each building. The first four columns are required. Don't type `"` as a
ditto mark, since CSV takes it for a quote. A list with a line break in a cell is refused.

| Column | Meaning |
|-|-|
| `name` | Different for each building, in more than case, spacing or invisible marks |
| `phase` | `A`, `B` or `C` |
| `amps` | What it draws once settled, in whole amps |
| `surge` | What it's expected to draw at first |
| `kind` | Any word. What one building's meter shows revises the estimates for its kind |
| `priority` | `high`, `normal` (the default) or `low` |
| `real_amps`, `real_surge` | What it really draws, if that's different. Only the simulation sees these |
| `fault` | For the simulation too: `lost_order`, `lost_reply`, `mute` (obeys but never answers), `dead`, `jammed`, `no_meter` or `flicker` (the meter never settles) |

## The logbook

With `--log FILE`, each run goes by what earlier ones found. The file is read before any switch
moves, and written when the run ends. Here are two outages in a row, on a list whose surges are too
low:

    $ tmp/main examples/outgrown.csv --limit 80 --imbalance 80 --speed 10 --log tmp/log.csv
    …
    Simulated peaks: 110 A on A, 0 A on B, 0 A on C; widest gap 110 A
    WARNING: the generator went past its limits, as the estimates were too low

    $ cat tmp/log.csv
    name,peak,turn
    Bakery,50,0
    Water pumps,60,0

    $ tmp/main examples/outgrown.csv --limit 80 --imbalance 80 --speed 10 --log tmp/log.csv
    …
    Simulated peaks: 70 A on A, 0 A on B, 0 A on C; widest gap 70 A

- `peak` is the most that the building's meter has ever shown, and its estimate is never below that.
  A building with no peak goes by those of its kind.
- `turn` rises when a building is left off for lack of room, and those left off together keep their
  order. Within a priority, the highest starts first, so whoever has been dark longest does.

You may edit the file between runs, and 0 or a blank means none. No run lowers a peak, so **when a
building has been repaired, lower its peak by hand.** If two rows' names differ only in their
spacing, the logbook is refused: keep one, with the higher peak and turn.

**A logbook serves one run at a time.** A run saves over whatever another run, or an edit, has put
in the file since it began.

## Limits

The generator's limits are kept for *predicted* loads. A building that surges above its estimate can
still take the generator past them, and the account then ends with a warning. No margin is added for
that, so leave one in `--limit`.

- A kind that really surges at more than double its listing is underestimated until a second
  building shows it.
- Two odd buildings can still keep their kind off.
- Opening a building while other phases are still starting can unbalance them.
- A building with no meter counts only for its estimate, whatever it really draws. The logbook
  learns nothing of it, so it can strain the generator in every outage.

Who is left off follows from simple rules, and isn't always the best choice.

- The order of starts doesn't look ahead for one that would power everyone. A large surge goes
  first, even if that leaves another high-priority building dark and both would fit the other way
  round.
- A building whose estimate is above `--imbalance` needs load on both other phases. Others wait for
  it only while those phases, starting in order, would give it that. If they wouldn't, it still
  starts if room appears, but it may be left off, though another order might have fitted it.
- Priority doesn't decide who is opened again. That's the building that drew more than was
  predicted, even if it's a clinic and a low-priority one beside it keeps its power.

The logbook only holds what a run saves at its end.

- Two runs at once are neither refused nor merged. The later save loses the other's peaks and turns.
- A second Ctrl-C, or a kill, loses all that the run has measured. The first Ctrl-C can take 40 s or
  more to end the run, so give it time.
- A stopped run moves no turns, so if every run is stopped, the same buildings go first each time.

## What's proved, and what isn't

The proofs are about the loads that the program
*counts*, from its estimates and its meters. A building can really draw more, and if its meter
doesn't answer, the program never finds out. Every switch is assumed to be open when the run begins.

**Closing a switch.** It's proved that:
- A switch is told to close only after its building has been cleared to start.
- A building is cleared only if, with its latest estimate, every phase fits its limit and the
  allowed imbalance, whichever of the unsettled buildings are drawing.
- The counted loads then stay within the limits, as long as no meter reads above what was set aside.
- No building is cleared after a stop, while an unexpected surge has yet to settle, or more than
  three times.
- Until a kind has been measured, its buildings start one at a time. When a kind counts as measured
  is only tested.

**The named building.** It's proved that no other building is cleared or under way while the
named one is being closed, checked, watched or opened again. While it's waiting and there's room for
it, nobody goes ahead of it.

Who goes ahead while it *doesn't* fit is only tested. So is the rule that naming a building never
costs it its power, and changes nobody's if it's left off anyway.

**Keeping one's place.** It's proved that no building but the named one is cleared while
there's room for one that's waiting ahead of it on its phase. The order of that queue is only
tested. So is who holds up a phase when there's no room for them, and whether they have a way in.

**Answers and readings.** It's proved that:
- Once a switch has had an order, it's taken as open or closed only if that was its last answer. A
  call that times out is no answer.
- A silent switch counts in full, and balances nothing. Its count only falls once it's found open,
  or is found closed and its meter settles.
- A meter settles only after three equal readings in a row, and the building then counts for exactly
  that reading.
- Each order to a switch has a higher number than the one before.

It's only tested that switches ignore an older order, that a silent one is asked again, and that a
steady meter does settle.

**Opening a building again.** It's proved that a building is told to open only if it drew more than
was predicted, and its own phase, as counted when its start ended, was over the limit or too far
ahead.

**Room.** It's proved that whenever nothing is under way, no waiting building fits, unless the
run was stopped. The account blames a lack of room only if there's none. That means room beside
those who were started: another order of starts might have fitted more. A building that has used its
three attempts is no longer waiting, so this doesn't cover it.

**Estimates.** It's proved that:
- No estimate ever falls during a run. None is below the building's listed surge, its logged peak or
  a peak that its meter has shown.
- When a start ends, its whole peak counts toward the building's *share*, which is that peak as a
  percentage of its listed surge. No share is more than its own meter has shown, rounded up.
- The percentage by which a kind's surges are scaled is exactly the greatest of 100, its worst share
  up to 200 and its second-worst share.
- An estimate is above twice the listed surge only if the building drew that much itself, or two of
  its kind each drew more than twice theirs, both in this run or both by the logbook.
- The logbook raises the estimate of a building that has a logged peak no further than that peak.

It's only tested exactly how far the logbook raises one that has no peak, and that a share doesn't
count until its start has ended.

**A list that never understates a surge.** It's proved that at least the listed surge is set
aside for every switch that's told to close, and that the counted loads stay within the limits for
as long as no meter reads above its building's listed surge. That the simulated generator's real
loads then stay within them is only tested.

**The account.** It's proved that:
- The names that were read from the list are all different, and each has exactly one row, under the
  right heading.
- A building whose switch's position isn't known is listed neither as having power nor as left off.
- A run that reaches its end writes the account to standard output, or else exits with 3 (or, after
  a signal, by that signal).
- Making the account can't crash the program, short of a list with trillions of buildings.

It's only tested that every row that was typed is read, or else the list is refused. So are the
table's layout, and the wording and figures in each row's last column.

**The logbook.** It's proved that:
- A run that reaches its end with `--log` saves the logbook once, or else exits with 3 (or by its
  signal). No file is written in any other way.
- No peak that the run began with is lowered, and one is raised only to its own building's highest
  in this run. A peak that another run saved in the meantime isn't covered.
- A building's turn changes only if it's left waiting for lack of room in a run that wasn't stopped,
  and it's then above every turn that was logged.
- Of two such buildings, the one that had the higher turn still has, and a tie stays a tie.

Reading the file and writing its text are only tested. That includes the rows' order and spelling,
and that a logbook which is damaged or can't be read is refused, not taken for empty and saved over.
It's also only tested that the new turns have no gaps. That a save is whole comes from Stet's
library, and is tested with kills, power cuts and a failing disk. The library doesn't promise it
after a power cut on a FAT or exFAT disk, as most USB sticks are.

**Between the parts.** The proofs cover one building's task at a time, and one decision of the
*dispatcher*, the part that chooses who starts. It's only tested that:
- The dispatcher is given the right list, limits, logbook and named building, and hears of Ctrl-C.
- Tasks are woken when their turn comes, and the run ends once nothing is under way and no sooner.
- The account and the new logbook are made from the dispatcher as the run left it.

Also only tested: the rest of reading the list and the options, including which cells count as the
same name or kind; the order of starts; the progress lines and the totals below the account; the
other exit codes; and the simulation. The tests include generated blocks, true and wrong, a plain
model of the order of starts, 3,000 buildings, a logbook of 100,000 rows, and a link that loses,
delays and strands calls while buildings are opened again and the run is stopped.
