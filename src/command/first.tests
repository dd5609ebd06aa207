// Runs in which `--first` names a building.
import server/scenarios { run_command, write_file }
import ../main {
  expect_account, expect_log, log_header, usual, usual_with_log, with_block, with_list,
}

test "the named building gets the room, ahead of a higher priority" with scenarios {
  list = """
    name,phase,amps,surge,kind,priority,fault
    Clinic,A,30,40,clinic,high,
    Cold store,A,25,45,shop,low,
    """
  with_list(list, () => {
    expect_account("block.csv --limit 60 --imbalance 60 --speed 10 --first 'Cold store'", 1, """
      Has power (1)
        Cold store  A  draws 25 A

      Left off (1)
        Clinic  A  with its 40 A surge, phase A could reach 65 A (limit 60)

      Load now: 25 A on A, 0 A on B, 0 A on C
      Simulated peaks: 45 A on A, 0 A on B, 0 A on C; widest gap 45 A

      """)
  })
}

test "the named building starts alone, though another would fit beside it" with scenarios {
  list = """
    name,phase,amps,surge,kind,priority,fault
    Water pumps,A,10,40,pumps,,
    Bakery,A,10,30,shop,,
    """
  with_list(list, () => {
    expect_account("block.csv --limit 100 --imbalance 100 --speed 10 --first BAKERY", 0, """
      Has power (2)
        Water pumps  A  draws 10 A
        Bakery       A  draws 10 A

      Load now: 20 A on A, 0 A on B, 0 A on C
      Simulated peaks: 50 A on A, 0 A on B, 0 A on C; widest gap 50 A

      """)
  })
}

test "the other phases go on as usual after the named building" with scenarios {
  list = """
    name,phase,amps,surge,kind,priority,fault
    Clinic,A,10,25,clinic,high,
    Water pumps,B,10,30,pumps,high,
    Cold store,C,20,50,shop,low,
    """
  with_list(list, () => {
    expect_account("block.csv --limit 60 --imbalance 60 --speed 10 --first 'Cold store'", 0, """
      Has power (3)
        Clinic       A  draws 10 A
        Water pumps  B  draws 10 A
        Cold store   C  draws 20 A

      Load now: 10 A on A, 10 A on B, 20 A on C
      Simulated peaks: 25 A on A, 30 A on B, 50 A on C; widest gap 50 A

      """)
  })
}

test "a named building whose switch is dead is counted before the rest start" with scenarios {
  list = """
    name,phase,amps,surge,kind,priority,fault
    Bakery,A,10,30,shop,high,
    School,A,10,25,school,,
    Lift,A,10,30,lift,low,dead
    """
  with_list(list, () => {
    expect_account("block.csv --limit 60 --imbalance 60 --speed 10 --first Lift", 1, """
      Has power (1)
        Bakery  A  draws 10 A

      Left off (1)
        School  A  with its 25 A surge, phase A could reach 65 A (limit 60)

      Unknown, so treat as live and check by hand (1)
        Lift  A  its switch didn't answer; counted as 30 A

      Load now: 10 to 40 A on A, 0 A on B, 0 A on C
      Simulated peaks: 30 A on A, 0 A on B, 0 A on C; widest gap 30 A

      """)
  })
}

test "--first matches a name as the list compares them" with scenarios {
  with_block("Saab,A,10,25,,,\nCafé\u{200f},B,5,9,,,\n", () => {
    name = each("Café", "CAFÉ", " café ", "\u{200e}Cafe\u{301}")
    expect run_command("{usual} --first '{name}'").stderr.lines()[0].ends_with("(9 A on B)")
  })
}

test "the help shows --first, and doesn't say that it can be repeated" with scenarios {
  with_block("", () => {
    result = run_command("--help")
    expect result.exit_code == 0 and result.stdout.starts_with("usage: bring-back")
    expect result.stdout.lines()
      .has("  --first NAME      the one building to start first, and alone")
  })
}

test "a named building that doesn't fit is left off like any other, with a turn" with scenarios {
  with_block("Saab,A,10,25,,,\nKhoury,B,5,9,,,\nLift,A,20,{each(70, 101)},,,\n", () => {
    result = run_command("{usual_with_log} --first Lift")
    expect result.exit_code == 1 and result.stdout == run_command(usual).stdout
    expect_log("Saab,25,0\nKhoury,9,0\nLift,0,1\n")
  })
}

test "the logbook doesn't remember who was named, and the rest keep their order" with scenarios {
  list = """
    name,phase,amps,surge,kind,priority,fault
    Saab,A,20,30,homes,,
    Khoury,A,20,28,homes,,
    Haddad,A,20,26,homes,,
    Aoun,A,20,24,homes,,
    """
  with_list(list, () => {
    write_file("log.csv", log_header + "Saab,30,0\nKhoury,28,1\nHaddad,26,4\nAoun,24,4\n")
    outage = "block.csv --limit 40 --imbalance 40 --speed 10 --log log.csv"
    expect_account("{outage} --first Khoury", 1, """
      Has power (1)
        Khoury  A  draws 20 A

      Left off (3)
        Saab    A  with its 30 A surge, phase A could reach 50 A (limit 40)
        Haddad  A  with its 26 A surge, phase A could reach 46 A (limit 40)
        Aoun    A  with its 24 A surge, phase A could reach 44 A (limit 40)

      Load now: 20 A on A, 0 A on B, 0 A on C
      Simulated peaks: 28 A on A, 0 A on B, 0 A on C; widest gap 28 A

      """)
    expect_log("Saab,30,5\nKhoury,28,1\nHaddad,26,6\nAoun,24,6\n")
    expect_account(outage, 1, """
      Has power (1)
        Haddad  A  draws 20 A

      Left off (3)
        Saab    A  with its 30 A surge, phase A could reach 50 A (limit 40)
        Khoury  A  with its 28 A surge, phase A could reach 48 A (limit 40)
        Aoun    A  with its 24 A surge, phase A could reach 44 A (limit 40)

      Load now: 20 A on A, 0 A on B, 0 A on C
      Simulated peaks: 26 A on A, 0 A on B, 0 A on C; widest gap 26 A

      """)
    expect_account(outage, 1, """
      Has power (1)
        Aoun  A  draws 20 A

      Left off (3)
        Saab    A  with its 30 A surge, phase A could reach 50 A (limit 40)
        Khoury  A  with its 28 A surge, phase A could reach 48 A (limit 40)
        Haddad  A  with its 26 A surge, phase A could reach 46 A (limit 40)

      Load now: 20 A on A, 0 A on B, 0 A on C
      Simulated peaks: 24 A on A, 0 A on B, 0 A on C; widest gap 24 A

      """)
  })
}

test "naming a cold store that needs balance doesn't leave it dark" with scenarios {
  list = """
    name,phase,amps,surge,kind,priority
    Cold store,A,20,60,cold,high
    Saab,B,20,25,homes,
    Khoury,C,20,40,homes,
    Kiosk,C,10,10,shop,low
    """
  with_list(list, () => {
    expect_account("block.csv --limit 160 --imbalance 40 --first 'Cold store' --speed 10", 0, """
      Has power (4)
        Cold store  A  draws 20 A
        Saab        B  draws 20 A
        Khoury      C  draws 20 A
        Kiosk       C  draws 10 A

      Load now: 20 A on A, 20 A on B, 30 A on C
      Simulated peaks: 60 A on A, 25 A on B, 40 A on C; widest gap 40 A

      """)
  })
}

test "the named building needs no way in, if going ahead would bring it on" with scenarios {
  list = """
    name,phase,amps,surge,kind
    Cold store,C,25,35,cold
    Kiosk,C,5,20,shop
    Saab,A,15,20,homes
    Mill,C,30,40,mill
    School,B,25,35,school
    """
  with_list(list, () => {
    expect_account("block.csv --limit 100 --imbalance 30 --first 'Cold store' --speed 10", 1, """
      Has power (4)
        Cold store  C  draws 25 A
        Kiosk       C  draws 5 A
        Saab        A  draws 15 A
        School      B  draws 25 A

      Left off (1)
        Mill  C  with its 40 A surge, phase C could lead A by 55 A (limit 30)

      Load now: 15 A on A, 25 A on B, 30 A on C
      Simulated peaks: 20 A on A, 35 A on B, 40 A on C; widest gap 30 A

      """)
  })
}

test "the others start as usual if going ahead wouldn't bring the named one on" with scenarios {
  list = """
    name,phase,amps,surge,kind,priority
    Cold store,C,16,44,shop,high
    Pharmacy,B,12,28,shop,high
    Bakery,A,13,30,shop,normal
    Barber,A,4,13,shop,low
    Rizk house,B,4,6,homes,low
    """
  with_list(list, () => {
    expect_account("block.csv --limit 160 --imbalance 30 --first 'Cold store' --speed 10", 0, """
      Has power (5)
        Cold store  C  draws 16 A
        Pharmacy    B  draws 12 A
        Bakery      A  draws 13 A
        Barber      A  draws 4 A
        Rizk house  B  draws 4 A

      Load now: 17 A on A, 16 A on B, 16 A on C
      Simulated peaks: 30 A on A, 28 A on B, 44 A on C; widest gap 30 A

      """)
  })
}

test "naming a lift that can never fit doesn't cost the clinic its power" with scenarios {
  list = """
    name,phase,amps,surge,kind,priority
    Lift,A,10,60,lift,low
    Clinic,B,20,50,clinic,high
    Kiosk,B,15,15,shop,low
    Saab,A,10,20,homes,
    Khoury,C,10,20,flats,
    """
  with_list(list, () => {
    expect_account("block.csv --limit 60 --imbalance 40 --first Lift --speed 10", 1, """
      Has power (4)
        Clinic  B  draws 20 A
        Kiosk   B  draws 15 A
        Saab    A  draws 10 A
        Khoury  C  draws 10 A

      Left off (1)
        Lift  A  with its 60 A surge, phase A could reach 70 A (limit 60)

      Load now: 10 A on A, 35 A on B, 10 A on C
      Simulated peaks: 20 A on A, 50 A on B, 20 A on C; widest gap 40 A

      """)
  })
}

const example: Str = embed "../../examples/mar-mikhael.csv"

test "naming the example's lift holds up neither its clinic nor anyone else" with scenarios {
  with_list(example, () => {
    command = "block.csv --limit 160 --imbalance 70"
    result = run_command("{command} --first 'Hotel lift'")
    expect result.stderr.lines()[0] == run_command(command).stderr.lines()[0]
    line = result.stderr.lines().first_where(line => line.contains("Clinic settled")) else ""
    expect line[..6].trim().to_float() is some(seconds) and seconds < 6.0
    expect result.stdout.contains("Hotel lift  A  with its 140 A surge")
  })
}
