// How one run's meters revise its estimates.
import server/scenarios { run_command }
import ../main { expect_account, usual, with_block, with_list }

test "homes that run heavier than listed are still expected to surge in full" with scenarios {
  var rows = ""
  for id in 0..8 { rows += "Home {id},A,10,30,15,30,\n" }
  with_block(rows, () => {
    expect run_command("block.csv --limit 115 --imbalance 115").stdout.ends_with("""
      Left off (2)
        Home 6  A  with its 30 A surge, phase A could reach 120 A (limit 115)
        Home 7  A  with its 30 A surge, phase A could reach 120 A (limit 115)

      Load now: 90 A on A, 0 A on B, 0 A on C
      Simulated peaks: 105 A on A, 0 A on B, 0 A on C; widest gap 105 A

      """)
  })
}

test "homes that have all outgrown the list are expected to surge like the first" with scenarios {
  var list = "name,phase,amps,surge,kind,priority,real_amps,real_surge,fault\n"
  for id in 1..=5 { list += "Home {id},A,10,30,homes,,15,45,\n" }
  with_list(list, () => {
    expect_account("block.csv --limit 110 --imbalance 110 --speed 10", 0, """
      Has power (5)
        Home 1  A  draws 15 A
        Home 2  A  draws 15 A
        Home 3  A  draws 15 A
        Home 4  A  draws 15 A
        Home 5  A  draws 15 A

      Load now: 75 A on A, 0 A on B, 0 A on C
      Simulated peaks: 105 A on A, 0 A on B, 0 A on C; widest gap 105 A

      """)
  })
}

test "an empty home doesn't make its neighbors' surges pass for smaller" with scenarios {
  list = """
    name,phase,amps,surge,kind,priority,real_amps,real_surge,fault
    Rizk,A,1,50,homes,high,1,2,
    Saab,A,10,50,homes,,,,
    Aoun,A,10,50,homes,,,,
    """
  with_list(list, () => {
    expect_account("block.csv --limit 100 --imbalance 100 --speed 10", 0, """
      Has power (3)
        Rizk  A  draws 1 A
        Saab  A  draws 10 A
        Aoun  A  draws 10 A

      Load now: 21 A on A, 0 A on B, 0 A on C
      Simulated peaks: 61 A on A, 0 A on B, 0 A on C; widest gap 61 A

      """)
  })
}

const shops = """
  name,phase,amps,surge,kind,priority,real_amps,real_surge,fault
  Kiosk,A,1,2,shop,high,,12,
  Bakery,A,15,30,shop,,,,
  Grocer,A,10,30,shop,,,,
  """

test "one mislisted kiosk doesn't keep the other shops off" with scenarios {
  with_list(shops, () => {
    expect_account("block.csv --limit 160 --imbalance 80 --speed 10", 0, """
      Has power (3)
        Kiosk   A  draws 1 A
        Bakery  A  draws 15 A
        Grocer  A  draws 10 A

      Load now: 26 A on A, 0 A on B, 0 A on C
      Simulated peaks: 46 A on A, 0 A on B, 0 A on C; widest gap 46 A

      """)
  })
}

test "an estimate that keeps a building off is given with its listed surge" with scenarios {
  with_list(shops, () => {
    expect_account("block.csv --limit 160 --imbalance 70 --speed 10", 1, """
      Has power (2)
        Kiosk   A  draws 1 A
        Bakery  A  draws 15 A

      Left off (1)
        Grocer  A  with its 60 A surge (listed as 30 A), phase A could lead B by 76 A (limit 70)

      Load now: 16 A on A, 0 A on B, 0 A on C
      Simulated peaks: 31 A on A, 0 A on B, 0 A on C; widest gap 31 A

      """)
  })
}

test "two hard starts take their kind's estimates as far as the gentler one" with scenarios {
  list = """
    name,phase,amps,surge,kind,priority,real_amps,real_surge,fault
    Pump 1,A,2,10,pumps,high,,40,
    Pump 2,A,2,10,pumps,high,,30,
    Pump 3,A,10,30,pumps,,,95,
    """
  with_list(list, () => {
    expect_account("block.csv --limit 80 --imbalance 80 --speed 10", 1, """
      Has power (2)
        Pump 1  A  draws 2 A
        Pump 2  A  draws 2 A

      Left off (1)
        Pump 3  A  with its 90 A surge (listed as 30 A), phase A could reach 94 A (limit 80)

      Load now: 4 A on A, 0 A on B, 0 A on C
      Simulated peaks: 40 A on A, 0 A on B, 0 A on C; widest gap 40 A

      """)
  })
}

test "shares and estimates are rounded up, and an unrevised surge is given once" with scenarios {
  list = """
    name,phase,amps,surge,kind,priority,real_amps,real_surge,fault
    Flat,A,3,7,homes,high,,8,
    Tower,A,20,41,homes,,,,
    Lift,A,10,60,lift,,,,
    """
  with_list(list, () => {
    expect_account("block.csv --limit 50 --imbalance 50 --speed 10", 1, """
      Has power (1)
        Flat  A  draws 3 A

      Left off (2)
        Tower  A  with its 48 A surge (listed as 41 A), phase A could reach 51 A (limit 50)
        Lift   A  with its 60 A surge, phase A could reach 63 A (limit 50)

      Load now: 3 A on A, 0 A on B, 0 A on C
      Simulated peaks: 8 A on A, 0 A on B, 0 A on C; widest gap 8 A

      """)
  })
}

test "one mislisted building whose meter flickers doesn't keep its kind off" with scenarios {
  list = """
    name,phase,amps,surge,kind,priority,real_amps,real_surge,fault
    Butcher,A,10,30,shop,high,30,90,flicker
    Bakery,B,15,40,shop,,,,
    """
  with_list(list, () => {
    expect_account("block.csv --limit 160 --imbalance 100 --speed 10", 0, """
      Has power (2)
        Butcher  A  no steady reading; counted as 90 A
        Bakery   B  draws 15 A

      Load now: 0 to 90 A on A, 15 A on B, 0 A on C
      Simulated peaks: 90 A on A, 40 A on B, 0 A on C; widest gap 90 A

      """)
  })
}

test "a building that starts twice isn't taken for two" with scenarios {
  list = """
    name,phase,amps,surge,kind,priority,real_amps,real_surge,fault
    Garage,A,5,10,workshop,high,50,60,
    Lathe,B,20,20,workshop,,,,
    Saw,C,20,20,workshop,,,,
    Tailor,A,5,7,workshop,low,,,
    """
  with_list(list, () => {
    expect_account("block.csv --limit 200 --imbalance 45 --speed 10", 1, """
      Has power (4)
        Garage  A  draws 50 A
        Lathe   B  draws 20 A
        Saw     C  draws 20 A
        Tailor  A  draws 5 A

      Load now: 55 A on A, 20 A on B, 20 A on C
      Simulated peaks: 60 A on A, 20 A on B, 20 A on C; widest gap 60 A
      WARNING: the generator went past its limits, as the estimates were too low

      """)
  })
}

test "a progress line tells of each change in a kind's percentage" with scenarios {
  list = """
    name,phase,amps,surge,kind,real_surge
    Empty,A,1,52,pumps,2
    First,A,1,51,pumps,204
    Gentle,A,1,50,pumps,90
    Second,A,1,49,pumps,147
    """
  with_list(list, () => {
    lines = run_command("block.csv --limit 1000 --imbalance 1000").stderr.lines()
    expect lines.filter(line => line.contains("now taken")).map(line => line[11..]) == [
      "Surges for \"pumps\" are now taken as 200% of what's listed",
      "Surges for \"pumps\" are now taken as 300% of what's listed",
    ]
  })
}

test "kinds that differ only in their spaces are one, and each is shown as typed" with scenarios {
  list = """
    name,phase,amps,surge,kind,real_surge
    Cold  store,A,10,30,cold\u{a0}room,45
    Butcher,B,10,30,Cold  room,60
    """
  with_list(list, () => {
    lines = run_command("{usual} --first 'Cold\u{a0}store'").stderr.lines().map(line => line[9..])
    expect lines.filter(line => line.starts_with("Closing") or line.contains("now taken")) == [
      "Closing Cold  store (30 A on A)",
      "  Surges for \"cold\u{a0}room\" are now taken as 150% of what's listed",
      "Closing Butcher (45 A on B)",
      "  Surges for \"cold  room\" are now taken as 200% of what's listed",
    ]
  })
}
