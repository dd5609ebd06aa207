# Bring the Block Back

When public power fails, a generator's operator has to reconnect dozens of buildings without
stalling the engine. Each building draws from one of three supply lines, called *phases*, and it
*surges* at first, as its pumps and refrigerators start. This program reconnects the buildings in
overlapping steps, so that no phase is overloaded or gets too far ahead of another. It watches each
meter settle, and revises its estimates of the surges as it goes.

**The switches and meters are simulated.** The program controls no real equipment.

## Running it

Build the program, and give it a list of buildings and the generator's two limits. The example takes
less than ten seconds.

    stet build
    tmp/main examples/mar-mikhael.csv --limit 160 --imbalance 60 --speed 10

`--limit` is the most that one phase may carry, and `--imbalance` is the most that one may be ahead
of another, both in amps. `--speed 10` runs the simulation ten times faster than real time.

The program prints its progress on standard error. It ends with an *account* on standard output,
which says who has power, who was left off and why, and whose switch has to be checked by hand:

    Has power (33)
      Clinic             A  draws 18 A
      …
    Left off (2)
      Print shop  B  its switch was still open after 3 attempts
      Hotel lift  A  with its 140 A surge, phase A could reach 254 A (limit 160)

    Unknown, so treat as live and check by hand (1)
      Church hall  C  its switch didn't answer; counted as 8 A

    Load now: 102 to 114 A on A, 102 A on B, 104 to 112 A on C
    …

If the meters or the logbook have raised an estimate that keeps a building off, its row gives the
listed figure too, as in `with its 60 A surge (listed as 30 A)`. NOTES.md has the rule for
estimates.

| Exit code | Meaning |
|-|-|
| 0 | Everyone has power, and the generator kept within its limits. |
| 1 | Somebody is off or unknown, as in the example, or the generator went past its limits. |
| 2 | There's a mistake in the options, the list or the logbook. |
| 3 | The account or the logbook couldn't be written. |

After Ctrl-C, the program closes no more switches, sees out what's under way, writes any logbook and
prints the account. A second Ctrl-C ends it at once, and leaves the logbook as it was.

## The list

The list is a CSV file with a row for each building. The first four columns are required. Don't type
`"` as a ditto mark, since CSV takes it for a quote. A list with a line break in a cell is refused.

| Column | Meaning |
|-|-|
| `name` | Different for each building, in more than case, spacing or invisible marks |
| `phase` | `A`, `B` or `C` |
| `amps` | What it draws once settled, in whole amps |
| `surge` | What it's expected to draw at first |
| `kind` | Any word. What one building's meter shows revises the estimates for its kind |
| `priority` | `high`, `normal` (the default) or `low` |
| `real_amps`, `real_surge` | What it really draws, if that's different. Only the simulation sees these |
| `fault` | For the simulation too: `lost_order`, `lost_reply`, `mute` (obeys but never answers), `dead`, `jammed`, `no_meter` or `flicker` (the meter never settles) |

## One building first

When one building can't wait, name it with `--first NAME`. It goes ahead of every priority and turn,
and has the generator to itself until its start has ended. Then the run goes on as usual:

    $ tmp/main examples/mar-mikhael.csv --limit 160 --imbalance 60 --first "ice cream parlor"
       0.0s  Closing Ice cream parlor (24 A on C)
       4.6s    Ice cream parlor settled at 8 A, after a peak of 20 A
       4.6s  Closing Clinic (36 A on A), Care home (34 A on B), Pharmacy (20 A on B)
       …

- A name that isn't in the list, or a second `--first`, is refused with exit code 2.
- Each of its attempts goes first and alone. If its switch is silent, the others wait until the
  checks on it are over.
- **It still has to fit the limits.** If its surge needs load on the other phases to balance it,
  others go ahead a few at a time, but only while that would bring it on. Otherwise they start as if
  nobody were named. Either way, it starts alone as soon as it fits. If it never does, it's left off
  like any other.
- The logbook doesn't remember that it was named.

## The logbook

With `--log FILE`, each run goes by what earlier ones found. The file is read before any switch
moves, and written when the run ends. Here are two outages in a row, on a list whose surges are too
low:

    $ tmp/main examples/outgrown.csv --limit 80 --imbalance 80 --speed 10 --log tmp/log.csv
    …
    Simulated peaks: 110 A on A, 0 A on B, 0 A on C; widest gap 110 A
    WARNING: the generator went past its limits, as the estimates were too low

    $ cat tmp/log.csv
    name,peak,turn
    Bakery,50,0
    Water pumps,60,0

    $ tmp/main examples/outgrown.csv --limit 80 --imbalance 80 --speed 10 --log tmp/log.csv
    …
    Simulated peaks: 70 A on A, 0 A on B, 0 A on C; widest gap 70 A

- `peak` is the most that the building's meter has ever shown, and its estimate is never below that.
  A building with no peak goes by those of its kind.
- `turn` rises when a building is left off for lack of room, and those left off together keep their
  order. Within a priority, the highest starts first, so whoever has been dark longest does.

You may edit the file between runs, and 0 or a blank means none. No run lowers a peak, so **when a
building has been repaired, lower its peak by hand.** If two rows' names differ only in their
spacing, the logbook is refused: keep one, with the higher peak and turn.

**A logbook serves one run at a time.** A run saves over whatever another run, or an edit, has put
in the file since it began.

## Limits

The generator's limits are kept for *predicted* loads. A building that surges above its estimate can
still take the generator past them, and the account then ends with a warning. No margin is added for
that, so leave one in `--limit`.

- A kind that really surges at more than double its listing is underestimated until a second
  building shows it.
- Two odd buildings can still keep their kind off.
- Opening a building while other phases are still starting can unbalance them.
- A building with no meter counts only for its estimate, whatever it really draws. The logbook
  learns nothing of it, so it can strain the generator in every outage.

Who is left off follows from simple rules, and isn't always the best choice.

- The order of starts doesn't look ahead for one that would power everyone. A large surge goes
  first, even if that leaves another high-priority building dark and both would fit the other way
  round.
- A building whose estimate is above `--imbalance` needs load on both other phases. Others wait for
  it only while those phases, starting in order, would give it that. If they wouldn't, it still
  starts if room appears, but it may be left off, though another order might have fitted it.
- Priority doesn't decide who is opened again. That's the building that drew more than was
  predicted, even if it's a clinic and a low-priority one beside it keeps its power.

The logbook only holds what a run saves at its end.

- Two runs at once are neither refused nor merged. The later save loses the other's peaks and turns.
- A second Ctrl-C, or a kill, loses all that the run has measured. The first Ctrl-C can take 40 s or
  more to end the run, so give it time.
- A stopped run moves no turns, so if every run is stopped, the same buildings go first each time.

## What's proved, and what's only tested

The proofs are about the loads that the program *counts*, from its estimates and its meters. A
building can really draw more. Every switch is assumed to be open when the run begins.

These things are proved:

- A switch is told to close only after its building has been cleared to start. It's cleared only if,
  with its estimate, every phase fits both limits, whichever unsettled buildings are drawing.
- The counted loads stay within the limits for as long as no meter reads above its listed surge.
- A switch that doesn't answer counts in full, and is never taken for open or closed.
- A building is opened again only if it drew more than predicted and its phase was outside a limit.
- No estimate falls during a run, or is below the listed surge, the logged peak or a peak that the
  meter has shown. One building alone never takes another's above twice its listed surge.
- Nobody else is cleared while the `--first` building is starting, or is waiting and fits. No other
  building passes one that fits and is ahead of it in its phase's queue.
- Unless the run is stopped, no waiting building fits once nothing is under way.
- Each building that was read from the list has exactly one row in the account. It's said to have
  power, or to be off, only if its switch's position is known.
- The new logbook lowers no peak that the run began with, and those who were left off for lack of
  room keep the order of their turns.
- A run that reaches its end writes the account and saves any logbook, or else exits with 3 or by
  its signal.

These things are only tested:

- The options, the list and the logbook are read rightly, no typed row goes missing, and a damaged
  logbook is refused.
- The queue is in the right order, and the right buildings wait or go ahead when one doesn't fit.
  Naming a building never costs it its power.
- The logbook's text is right, and a save is whole after a kill or a power cut. That comes from
  Stet's library, which doesn't promise it after a power cut on FAT or exFAT, as on most USB sticks.
- The wording and figures of the account and the progress lines are right, and so are the other exit
  codes.
- The parts work together, since the proofs cover one at a time. Each is given the right inputs,
  silent switches are asked again, Ctrl-C is heard, the run ends when nothing is under way, and the
  account and the logbook are made from what it left.
- The simulation is right, and a list that understates no surge keeps its generator within the
  limits.

The tests include generated blocks, a plain model of the order of starts, a link that loses and
delays calls, 3,000 buildings and a logbook of 100,000 rows. `stet prove --list-claims` lists every
claim.

## Working on it

NOTES.md has the rules in full. Before a change lands, run `stet prove --thorough` and then
`stet test --thorough --scripts`.

| To see how | Read, in src/ |
|-|-|
| the inputs are read | main, block, logbook, sheet and spelling |
| news is heard, and estimates are revised | dispatcher, estimates and surges |
| it's decided who starts and who waits | order, and then prospects, outlook and lineup |
| the limits are kept | board, circuit and supply |
| the switches are worked and simulated | crew, radio and street |
| the whole command behaves | the tests in command/ |
