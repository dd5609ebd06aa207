# Bring the Block Back

Reconnects a neighborhood's buildings to a generator in overlapping steps, allowing for starting
surges and keeping its three phases balanced. It closes simulated remote switches, watches the
meters settle and revises its surge estimates as it goes. It ends with who has power, who was left
off and why, and whose switch has to be checked by hand.

## Running it

    stet build
    tmp/main examples/mar-mikhael.csv --limit 160 --imbalance 60 --speed 10

`--limit` is the most that one phase may carry, and `--imbalance` the most that one may be ahead of
another, both in amps. Without `--speed`, it runs in real time. Progress goes to standard error, and
the account to standard output:

    Has power (33)
      Clinic             A  draws 18 A
      …
    Left off (2)
      Print shop  B  its switch was still open after 3 attempts
      Hotel lift  A  with its 140 A surge, phase A could reach 254 A (limit 160)

    Unknown, so treat as live and check by hand (1)
      Church hall  C  its switch didn't answer; counted as 8 A

If the meters have raised an estimate that keeps a building off, its row gives the listed figure
too, as in `with its 60 A surge (listed as 30 A)`. NOTES.md has the rule for estimates.

It exits with 0 if everyone has power and the generator kept within its limits, 1 if not, 2 for a
mistake in the options or the list, and 3 if the account couldn't be written. Ctrl-C closes nothing
more, sees out what's under way and prints the account. A second Ctrl-C ends it at once.

## The list

A CSV file with a row for each building. The first four columns are required.

| Column | Meaning |
|-|-|
| `name` | Different for each building |
| `phase` | `A`, `B` or `C` |
| `amps` | What it draws once settled, in whole amps |
| `surge` | What it's expected to draw at first |
| `kind` | Any word. What one building's meter shows revises the estimates for its kind |
| `priority` | `high`, `normal` (the default) or `low` |
| `real_amps`, `real_surge` | What it really draws, if that's different. Only the simulation sees these |
| `fault` | For the simulation too: `lost_order`, `lost_reply`, `mute` (obeys but never answers), `dead`, `jammed`, `no_meter` or `flicker` (the meter never settles) |

## Limits

The generator's limits are kept for *predicted* loads. A building that surges above its estimate can
still take the generator past them, and the account then ends with a warning.

- A kind that really surges at more than double its listing is underestimated until a second
  building shows it.
- Two odd buildings can still keep their kind off.
- Opening a building while other phases are still starting can unbalance them.

## What's proved, and what isn't

The numbers are those of the rules in NOTES.md.

**Closing a switch (1, 2).** It's proved that a building is cleared to close only if, with its
latest estimate, every phase fits its limit and the allowed imbalance, whichever of the unsettled
buildings are drawing. The limits then keep holding for as long as no meter reads above what was set
aside. An order to close is sent only to a building that's reported as cleared. None is cleared
after a stop, while an unexpected surge has yet to settle, or more than three times. Until a kind
has been measured, none is cleared while another of that kind is under way.

**Answers and readings (3, 5).** It's proved that a switch is taken as open or closed only if that
was its last answer, and that a call that times out is taken as no answer. Such a switch counts in
full, and balances nothing. Its count only falls once it's found open, or is found closed and its
meter settles. A meter settles only after three equal readings in a row, and the building then
counts for exactly that reading. Each order has a higher serial than the one before. That switches
ignore an older order is only tested, as is that a silent one is asked again and that a steady meter
does settle.

**Opening a building again.** It's proved that an order to open is sent only to a building that drew
more than was predicted, and only if its own phase, as counted when its start ended, was over the
limit or too far ahead.

**Room (6).** It's proved that after each decision, unless the run was stopped, either something is
still under way or no waiting building fits. The account blames a lack of room only if there's none.
A building that has used its three attempts is no longer waiting, so this doesn't cover it.

**Estimates (7, 9).** It's proved that no estimate ever falls or is below the listed surge. Every
peak that a meter shows reaches the dispatcher, and the building's estimate is never again below it.
When a start ends, its whole peak counts toward the building's share, and no share is more than its
own meter has shown, rounded up. A kind's percentage is exactly the greatest of 100, its worst share
up to 200 and its second-worst share. An estimate is above twice the listed surge only if the
building drew that much itself, or two of its kind each drew more than twice theirs. When a kind
counts as measured is only tested, as is that a share doesn't count until its start has ended.

**A list that never understates a surge (8).** It's proved that at least the listed surge is set
aside for every switch that's told to close, and that the counted loads stay within the limits for
as long as no meter reads above its building's listed surge. That the simulated generator's real
loads then stay within them is only tested.

**The account (4, 5).** It's proved that the list's names are all different, and that each has
exactly one row. A building whose switch's position isn't known is listed neither as having power
nor as left off. Every row goes into the table under its heading, and that text is written to
standard output, or else the exit code is 3 (after a signal, the program ends by that signal
instead). Making it can't panic, short of a sum overflowing with trillions of buildings. The layout
of the table, which a library does, and the wording and figures in each row's last column are only
tested.

**Between the tasks.** The proofs cover one building's task, and one call of the dispatcher, at a
time. It's only tested that tasks are woken when their turn comes, that the run ends once nothing is
under way and no sooner, that Ctrl-C reaches the dispatcher, and that the account is made from the
dispatcher as the run left it.

Also only tested: the rest of reading the list and the options, including which cells count as the
same name or kind; the order of starts; the progress lines and the totals below the account; the
other exit codes; and the simulation. The tests include generated blocks, true and wrong, 3,000
buildings, and a link that loses, delays and strands calls while buildings are opened again and the
run is stopped.
