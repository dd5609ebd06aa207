# Reviews

## 2027-01-08, of 37db162

Three bugs, all in runs where the `--first` building doesn't fit at the start. Each was seen in the
built program.

### 1. Naming a building can leave it dark, when it has power if it isn't named

    name,phase,amps,surge,kind,priority
    Cold store,A,20,60,cold,high
    Saab,B,20,25,homes,
    Khoury,C,20,40,homes,
    Kiosk,C,10,10,shop,low

    tmp/main block.csv --limit 160 --imbalance 40 --first "Cold store"

**Right answer:** the Cold store has power. The ticket says that it "gets power as early as it can",
and without `--first` all four buildings have power, the Cold store at 9.9 s, with exit code 0.

**What it did:** it closed Saab and the low-priority Kiosk, and ended with exit code 1:

    Left off (2)
      Cold store  A  with its 60 A surge, phase A could lead C by 50 A (limit 40)
      Khoury      C  with its 40 A surge, phase C could lead A by 50 A (limit 40)

Of 6,000 random true lists, the named building lost its power in 2, and started later than it does
unnamed in 6.

### 2. Naming one building lets a low-priority one take a clinic's room

    name,phase,amps,surge,kind,priority
    Lift,A,10,60,lift,low
    Clinic,B,20,50,clinic,high
    Kiosk,B,15,15,shop,low
    Saab,A,10,20,homes,
    Khoury,C,10,20,flats,

    tmp/main block.csv --limit 60 --imbalance 40 --first Lift

**Right answer:** only the Lift is left off, as in the run without `--first`. It can never fit,
since it needs 20 A on C, and C has only 10 A. NOTES.md says that it then "holds nobody up". It also
says that those behind a waiting building go ahead only when "no phase's next building fits", and
here Khoury fits.

**What it did:** it closed the Kiosk at 0.0 s, ahead of the Clinic. The Lift gained nothing, and
the Clinic stayed dark:

    Left off (2)
      Lift    A  with its 60 A surge, phase A could reach 70 A (limit 60)
      Clinic  B  with its 50 A surge, phase B could reach 65 A (limit 60)

In 16 of those 6,000 lists, a high-priority building lost its power and the named one had none.

### 3. A named building that can never fit still holds everyone up

    tmp/main examples/mar-mikhael.csv --limit 160 --imbalance 70 --first "Hotel lift"

**Right answer:** the Clinic settles at about 5 s and the run ends at about 67 s, as without
`--first`. NOTES.md says "If it can never fit, it holds nobody up". The lift needs B and C a full
70 A ahead of A, and no building in this list can settle there without surging past it.

**What it did:** the Clinic waited behind 13 other buildings and settled at 53 s. The run took
123 s, and the lift was left off.

### For the owner to decide

These gaps are named in README.md or NOTES.md, and each could hurt.

- **Should two runs at once be refused, or merged?** A slow run and a quick one shared a logbook.
  The quick one saved `Bakery,70,0`, and the slow one then saved a logbook with no Bakery, without a
  warning. Rule 10 says that no run loses a logged peak.
- **Should a building be opened while the other phases are still starting?** Take one building on
  each phase, of three kinds, each listed at 5 A with a 10 A surge. Each really draws 50 A, and
  those on B and C surge to 60 A. With `--limit 100 --imbalance 40`, the real loads were within the
  limits until the program opened A's. The gap then reached 54 A, and all three were left off.
- **Should a building with no meter count for more than its estimate?** One that's listed at 30 A
  and really draws 70 A took a phase to 110 A (limit 80) as others joined it. The logbook learns
  nothing of it, so the next outage did the same. Both accounts had the warning.
- **Should a second Ctrl-C, or a kill, lose what the run has measured?** The logbook stays as it
  was, even after a meter has shown a surge above its estimate. The first Ctrl-C can take 40 s to
  end the run, so an operator may well press it again.
- **Is the cap on what one building teaches still wanted?** After one pump surged at four times its
  listing, the next was cleared at double, and took its phase to 122 A (limit 80). And two odd pumps
  kept a third off, though it would have fitted. These are the first two of README.md's limits.

### What was tried, and held

- 12,000 random blocks of 2 to 9 buildings, each with and without `--first`. Half had faults and
  wrong figures, and half had a logbook. A separate script checked rules 4, 8, 12 and 13, the exit
  code, and every saved peak and turn. Four like homes took turns properly over nine outages.
- Odd names (commas, quotes, formulas, Arabic, invisible marks) in the list, in `--first` and
  through the logbook. Repeated columns, ragged rows, CR LF, odd numbers, 1,000,000 A and an empty
  list. 3,000 buildings, with and without a named one that's left off.
- A logbook that's cut short, reached through a link, a folder or the list itself. A full standard
  output or error, the account piped back in as a list, and signals while the named building starts.

## 2027-01-08, a second review, of 62c1a5a

The code is the same as above. This review looked at runs without `--first`, and at lists typed by
hand. It found four more bugs, each seen in the built program.

### 1. A building that can never fit costs a clinic its power, with no `--first`

    name,phase,amps,surge,kind,priority
    Clinic,A,15,55,clinic,high
    Kiosk,A,20,20,shop,low
    Saab,B,10,20,homes,
    Pharmacy,C,10,25,pharmacy,high
    Lift,B,10,90,lift,high

    tmp/main block.csv --limit 100 --imbalance 50

**Right answer:** only the Lift is left off. It can never fit, since it needs 40 A on C, and C has
only 10 A. NOTES.md says that a waiting building holds up its phase "unless it can never fit".
Without the Lift's row, the other four all have power.

**What it did:** Saab waited behind the Lift, and the low-priority Kiosk took the Clinic's room:

    Left off (2)
      Clinic  A  with its 55 A surge, phase A could lead B by 65 A (limit 50)
      Lift    B  with its 90 A surge, phase B could lead C by 90 A (limit 50)

This is the harm of the first review's bugs 2 and 3, so mending `--first` alone won't end it. On the
example at `--limit 160 --imbalance 70`, making the Hotel lift `high` has the Clinic settle at 52 s,
not 5 s. And when 2,000 random true lists were given a high-priority lift with a surge of twice the
imbalance, in 88 it stayed off and cost another high-priority building its power.

### 2. A high-priority building that fits is passed over for a low-priority one

    name,phase,amps,surge,kind,priority
    Pumps,A,20,50,pumps,high
    Mill,B,20,50,mill,high
    Lift,C,20,50,lift,high
    Care home,B,20,30,homes,high
    Hospice,C,20,30,homes,high
    Kiosk,C,25,25,shop,low
    Barber,A,10,10,barber,low

    tmp/main block.csv --limit 50 --imbalance 40

**Right answer:** the Hospice starts before the Kiosk, and has power. Both are on C, both fit at the
start, and NOTES.md says that each phase starts its buildings by priority. The Hospice does have to
wait for the Care home, the first of its kind, but a building that waits "holds up those behind it".
With the Hospice's kind changed to `hospice`, it has power, and so does the Kiosk.

**What it did:** it closed the Care home and the Kiosk at 0.0 s, and the Hospice stayed dark:

      Hospice  C  with its 30 A surge, phase C could reach 55 A (limit 50)

This isn't bug 1 again: each building here could start in some order.

### 3. Two ditto marks drop a building from the run, and it exits with 0

    name,phase,amps,surge,kind,priority
    Saab,A,10,20,homes,
    Khoury,B,10,20,",low
    Care home,C,10,20,",high

    tmp/main block.csv --limit 100 --imbalance 60

**Right answer:** the list is refused, or the Care home is in the account. Strictly, CSV makes one
cell of all that's between the two marks. But README.md says that a kind is a word, and this one has
a line break and most of another row in it. A name with a line break is refused, and so is this list
with a third ditto mark. SPEC.md says that every building appears exactly once.

**What it did:** it printed `Has power (2)`, with Saab and Khoury, and exited with 0, which means
that everyone has power. The Care home was never switched on or mentioned, and Khoury took its high
priority. Two stray quotes in the `kind` column, as in `"homes` and later `pump 2"`, lose every row
after the first of them, up to and including the second's.

### 4. A no-break space makes another building of a name that looks the same

Take `examples/outgrown.csv` and the logbook that README.md shows for it, with `Water pumps,60,0`.
In the list, change the space in `Water pumps` to U+00A0, as pasting from a message or a page can.

    tmp/main block.csv --limit 80 --imbalance 80 --log log.csv

**Right answer:** a peak of 70 A on A, as in README.md's second outage. NOTES.md says that names are
compared without regard to invisible characters, and nobody can see this difference. It's the least
clear of the four, since NOTES.md doesn't mention spaces. One at the end of a name is ignored.

**What it did:** it missed the logged peak, took A to 110 A, and saved a logbook with two rows that
both read `Water pumps,60,0`. Likewise a list may have `Cold store` twice, and `--first "Cold store"`
is refused as not in a list that spells it with U+00A0.

### For the owner to decide

These follow README.md or NOTES.md, and each could hurt.

- **Should the order of starts look ahead?** Put a Clinic (30 A, surge 40) and a Care home (10 A,
  surge 30) on B, both `high`, with `--limit 80 --imbalance 50`. The larger surge goes first, and
  the Care home stays dark. The other way round, both fit. Of 903 random true lists where some order
  powers everyone, the program left somebody off in 237, and a high-priority building in 5.
- **Should priority decide who is opened again?** A `high` Clinic, listed at 10 A with a 20 A surge,
  really draws 35 A. It started beside a `low` Garage (30 A, surge 40) on A, with both limits at 60.
  The Clinic was opened and stayed dark, and the Garage kept its power.
- **Should a stopped run move the turns?** With room for one of two like homes, three outages were
  each stopped by Ctrl-C during the first start. The same home had power all three times.

### What was tried, and held

- 400 random blocks of like homes on all three phases, each over 12 outages. On no phase did one
  home have power in over two more outages than another.
- 300 random blocks, four times each, and the example at three limits and speeds from 10 to 1,000.
  The same buildings had power each time. No true list in this review strained the generator.
- 300 runs with SIGINT, SIGTERM or SIGHUP at a random moment, checking the account, the saved peaks
  and the turns. Also `nohup`, and a run that was suspended for 4 s.
- A byte-order mark, bare CRs, a row of commas, Arabic digits, a list from a pipe, terminal controls
  in names, and names such as `#1`, `007` and `NULL` through the logbook. A logbook behind a link
  that leads nowhere gets a message, and the account is still printed.
- 3,000 buildings under a tight imbalance, of one kind and of 3,000 kinds: 13 s at `--speed 1000`.
