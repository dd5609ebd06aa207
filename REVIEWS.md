# Reviews

## 2027-01-08, of 37db162

Three bugs, all in runs where the `--first` building doesn't fit at the start. Each was seen in the
built program.

### 1. Naming a building can leave it dark, when it has power if it isn't named

    name,phase,amps,surge,kind,priority
    Cold store,A,20,60,cold,high
    Saab,B,20,25,homes,
    Khoury,C,20,40,homes,
    Kiosk,C,10,10,shop,low

    tmp/main block.csv --limit 160 --imbalance 40 --first "Cold store"

**Right answer:** the Cold store has power. The ticket says that it "gets power as early as it can",
and without `--first` all four buildings have power, the Cold store at 9.9 s, with exit code 0.

**What it did:** it closed Saab and the low-priority Kiosk, and ended with exit code 1:

    Left off (2)
      Cold store  A  with its 60 A surge, phase A could lead C by 50 A (limit 40)
      Khoury      C  with its 40 A surge, phase C could lead A by 50 A (limit 40)

Of 6,000 random true lists, the named building lost its power in 2, and started later than it does
unnamed in 6.

### 2. Naming one building lets a low-priority one take a clinic's room

    name,phase,amps,surge,kind,priority
    Lift,A,10,60,lift,low
    Clinic,B,20,50,clinic,high
    Kiosk,B,15,15,shop,low
    Saab,A,10,20,homes,
    Khoury,C,10,20,flats,

    tmp/main block.csv --limit 60 --imbalance 40 --first Lift

**Right answer:** only the Lift is left off, as in the run without `--first`. It can never fit,
since it needs 20 A on C, and C has only 10 A. NOTES.md says that it then "holds nobody up". It also
says that those behind a waiting building go ahead only when "no phase's next building fits", and
here Khoury fits.

**What it did:** it closed the Kiosk at 0.0 s, ahead of the Clinic. The Lift gained nothing, and
the Clinic stayed dark:

    Left off (2)
      Lift    A  with its 60 A surge, phase A could reach 70 A (limit 60)
      Clinic  B  with its 50 A surge, phase B could reach 65 A (limit 60)

In 16 of those 6,000 lists, a high-priority building lost its power and the named one had none.

### 3. A named building that can never fit still holds everyone up

    tmp/main examples/mar-mikhael.csv --limit 160 --imbalance 70 --first "Hotel lift"

**Right answer:** the Clinic settles at about 5 s and the run ends at about 67 s, as without
`--first`. NOTES.md says "If it can never fit, it holds nobody up". The lift needs B and C a full
70 A ahead of A, and no building in this list can settle there without surging past it.

**What it did:** the Clinic waited behind 13 other buildings and settled at 53 s. The run took
123 s, and the lift was left off.

### For the owner to decide

These gaps are named in README.md or NOTES.md, and each could hurt.

- **Should two runs at once be refused, or merged?** A slow run and a quick one shared a logbook.
  The quick one saved `Bakery,70,0`, and the slow one then saved a logbook with no Bakery, without a
  warning. Rule 10 says that no run loses a logged peak.
- **Should a building be opened while the other phases are still starting?** Take one building on
  each phase, of three kinds, each listed at 5 A with a 10 A surge. Each really draws 50 A, and
  those on B and C surge to 60 A. With `--limit 100 --imbalance 40`, the real loads were within the
  limits until the program opened A's. The gap then reached 54 A, and all three were left off.
- **Should a building with no meter count for more than its estimate?** One that's listed at 30 A
  and really draws 70 A took a phase to 110 A (limit 80) as others joined it. The logbook learns
  nothing of it, so the next outage did the same. Both accounts had the warning.
- **Should a second Ctrl-C, or a kill, lose what the run has measured?** The logbook stays as it
  was, even after a meter has shown a surge above its estimate. The first Ctrl-C can take 40 s to
  end the run, so an operator may well press it again.
- **Is the cap on what one building teaches still wanted?** After one pump surged at four times its
  listing, the next was cleared at double, and took its phase to 122 A (limit 80). And two odd pumps
  kept a third off, though it would have fitted. These are the first two of README.md's limits.

### What was tried, and held

- 12,000 random blocks of 2 to 9 buildings, each with and without `--first`. Half had faults and
  wrong figures, and half had a logbook. A separate script checked rules 4, 8, 12 and 13, the exit
  code, and every saved peak and turn. Four like homes took turns properly over nine outages.
- Odd names (commas, quotes, formulas, Arabic, invisible marks) in the list, in `--first` and
  through the logbook. Repeated columns, ragged rows, CR LF, odd numbers, 1,000,000 A and an empty
  list. 3,000 buildings, with and without a named one that's left off.
- A logbook that's cut short, reached through a link, a folder or the list itself. A full standard
  output or error, the account piped back in as a list, and signals while the named building starts.
