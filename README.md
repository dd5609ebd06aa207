# Bring the Block Back

Reconnects a neighborhood's buildings to a generator in overlapping steps, allowing for starting
surges and keeping its three phases balanced. It closes simulated remote switches, watches the
meters settle and revises its surge estimates as it goes. It ends with who has power, who was left
off and why, and whose switch has to be checked by hand.

## Running it

    stet build
    tmp/main examples/mar-mikhael.csv --limit 160 --imbalance 60 --speed 10

`--limit` is the most that one phase may carry, and `--imbalance` the most that one may be ahead of
another, both in amps. Without `--speed`, it runs in real time. Progress goes to standard error, and
the account to standard output:

    Has power (33)
      Clinic             A  draws 18 A
      …
    Left off (2)
      Print shop  B  its switch was still open after 3 attempts
      Hotel lift  A  with its 140 A surge, phase A could reach 254 A (limit 160)

    Unknown, so treat as live and check by hand (1)
      Church hall  C  its switch didn't answer; counted as 8 A

It exits with 0 if everyone has power and the generator kept within its limits, 1 if not, 2 for a
mistake in the options or the list, and 3 if the account couldn't be written. Ctrl-C closes nothing
more, sees out what's under way and prints the account. A second Ctrl-C ends it at once.

## The list

A CSV file with a row for each building. The first four columns are required.

| Column | Meaning |
|-|-|
| `name` | Different for each building |
| `phase` | `A`, `B` or `C` |
| `amps` | What it draws once settled, in whole amps |
| `surge` | What it's expected to draw at first |
| `kind` | Any word. What one building's meter shows revises the estimates for its kind |
| `priority` | `high`, `normal` (the default) or `low` |
| `real_amps`, `real_surge` | What it really draws, if that's different. Only the simulation sees these |
| `fault` | For the simulation too: `lost_order`, `lost_reply`, `mute` (obeys but never answers), `dead`, `jammed`, `no_meter` or `flicker` (the meter never settles) |

## What's proved, and what isn't

Proved:
- The board lets a switch close exactly when, with the surge that it's given, every phase fits its
  limit and the allowed imbalance. That holds whichever of the unsettled buildings are drawing.
- An order to close is sent only when the dispatcher reports that building as cleared to close.
- A switch that doesn't answer counts in full, and balances nothing. Its count only falls once it's
  found open, or is found closed and its meter settles.
- A building that keeps to its prediction is never chosen to be opened again.
- An estimate is never below the building's own recorded peak. Nor is it a smaller share of the
  listed surge than the worst that's recorded for its kind.
- The account's three lists hold every building exactly once, and a switch whose position isn't
  known is listed neither as having power nor as left off.

Checked on every run: a building is said to have no room only if its surge doesn't fit at the end.

Only tested: reading the list; the order of starts; passing estimates, answers and readings between
the switches, the dispatcher and the board; telling when a meter has settled; Ctrl-C; the printed
text; and the simulation. The tests include generated blocks, a link that loses and delays calls,
and 3,000 buildings.

The limits are kept for *predicted* loads. A building that surges above its estimate can still take
the generator past them, and the account then ends with a warning.
