// Runs the real main on a simulated machine. The tests are in command/, by subject.
import server/scenarios { read_file, run_command, start_command, wait, write_file }

pub const header = "name,phase,amps,surge,real_amps,real_surge,fault\n"
pub const log_header = "name,peak,turn\n"
pub const usual = "block.csv --limit 100 --imbalance 60"
pub const usual_with_log = "{usual} --log log.csv"

// Plays the scene on a machine that has this list as block.csv.
pub fn with_list(list: Str, scene: fn()) {
  scenarios.run(main, autostart: false, files: [("block.csv", list)], scene)
}

// These rows have the columns of `header`.
pub fn with_block(rows: Str, scene: fn()) { with_list(header + rows, scene) }

// The machine has a logbook too, as log.csv.
pub fn with_log(rows: Str, log_rows: Str, scene: fn()) {
  with_block(rows, () => {
    write_file("log.csv", log_header + log_rows)
    scene()
  })
}

pub fn expect_account(command: Str, exit_code: u8, printed: Str) {
  result = run_command(command)
  expect result.stdout == printed
  expect result.exit_code == exit_code
}

pub fn expect_log(rows: Str) { expect read_file("log.csv") == log_header + rows }

pub type Draw = Int where 1 <= it <= 70

// A drawn building, whose listed figures have nothing to do with its real ones.
pub data Sample {
  phase: block.Phase,
  listed: (Draw, Draw),
  real: (Draw, Draw),
  fault: block.Fault?,
}

pub fn rows_of(samples: [Sample]) -> Text {
  var rows = ""
  for id, sample in samples {
    Sample { phase, listed, real, .. } = sample
    fault = if sample.fault is some(named) { named.name } else { "" }
    rows += "<{id}>,{phase.letter},{listed.0},{listed.0 + listed.1 - 1},"
    rows += "{real.0},{real.0 + real.1 - 1},{fault}\n"
  }

  rows
}

test "a block that fits is all reconnected" with scenarios {
  with_block("Saab,A,10,25,,,\nKhoury,B,12,20,11,20,\n", () => {
    result = run_command(usual)
    expect result.exit_code == 0
    expect result.stdout == """
      Has power (2)
        Saab    A  draws 10 A
        Khoury  B  draws 11 A

      Load now: 10 A on A, 11 A on B, 0 A on C
      Simulated peaks: 25 A on A, 20 A on B, 0 A on C; widest gap 25 A

      """
    expect result.stderr.lines().map(line => line[9..]) == [
      "Closing Saab (25 A on A)",
      "  Saab settled at 10 A, after a peak of 25 A",
      "Closing Khoury (20 A on B)",
      "  Khoury settled at 11 A, after a peak of 20 A",
    ]
  })
}

test "the account says why each building was left off" with scenarios {
  rows = """
    Tower,A,60,101,,,
    Lift,B,20,70,,,
    Stuck,C,5,5,,,jammed
    Mute,C,10,30,,,mute
    Blind,B,5,9,,,no_meter
    Saab,A,10,25,,,lost_order
    """
  with_block(rows, () => {
    result = run_command(usual)
    expect result.exit_code == 1
    expect result.stdout == """
      Has power (2)
        Blind  B  no steady reading; counted as 9 A
        Saab   A  draws 10 A

      Left off (3)
        Tower  A  with its 101 A surge, phase A could reach 111 A (limit 100)
        Lift   B  with its 70 A surge, phase B could lead C by 79 A (limit 60)
        Stuck  C  its switch was still open after 3 attempts

      Unknown, so treat as live and check by hand (1)
        Mute  C  its switch didn't answer; counted as 30 A

      Load now: 10 A on A, 0 to 9 A on B, 0 to 30 A on C
      Simulated peaks: 25 A on A, 9 A on B, 30 A on C; widest gap 30 A

      """
  })
}

test "a surge that nobody could have predicted is owned up to" with scenarios {
  with_block("Saab,A,10,25,10,150,\n", () => {
    result = run_command(usual)
    expect result.exit_code == 1
    expect result.stderr.contains("Saab surged to 150 A, above the predicted 25 A")
    expect result.stdout.contains("WARNING")
  })
}

test "a building that's far bigger than listed is opened again, and the rest go on" with scenarios {
  with_block("Garage,A,10,40,80,90,\nSaab,A,10,25,,,\n", () => {
    result = run_command(usual)
    expect result.stderr.contains("Garage draws more than there's room for, and is being opened")
    expect result.stdout.starts_with("""
      Has power (1)
        Saab  A  draws 10 A

      Left off (1)
        Garage  A  with its 90 A surge (listed as 40 A), phase A could lead B by 100 A (limit 60)

      Load now: 10 A on A, 0 A on B, 0 A on C
      """)
  })
}

test "a building isn't opened again for a surge on another phase" with scenarios {
  list = """
    name,phase,amps,surge,kind,real_amps,real_surge
    Clinic,A,10,20,clinic,30,30
    Pumps,B,10,20,pumps,50,75
    School,C,30,40,school,,
    """
  with_list(list, () => {
    result = run_command(usual)
    expect not result.stderr.contains("is being opened")
    expect result.stdout.ends_with("widest gap 45 A\n")
    expect result.exit_code == 0
  })
}

test "every building is printed exactly once, however wrong the list is" (samples: List<Sample>)
    with scenarios {
  with_block(rows_of(samples), () => {
    result = run_command(usual)
    expect result.exit_code <= 1
    for id in 0..samples.size { expect result.stdout.count("<{id}>") == 1 }
    expect not result.stdout.contains("overlooked")
  })
}

test "an account that can't be written exits with 3" with scenarios {
  with_block("Saab,A,10,25,,,\n", () => {
    process = start_command(usual)
    process.close_output()
    expect process.wait_for_exit(1m) == 3
  })
}

test "a missing or empty logbook is begun, and changes nothing in the run" with scenarios {
  with_block("\"Saab, Sr.\",A,10,25,10,30,\nDead,B,5,9,,,dead\n", () => {
    if each(false, true) { write_file("log.csv", "") }
    expect run_command(usual_with_log).stdout == run_command(usual).stdout
    expect_log("\"Saab, Sr.\",30,0\nDead,0,0\n")
  })
}

test "old rows keep their order, spelling and higher peaks, and new ones follow" with scenarios {
  rows = "Aoun,A,5,10,,,\nSaab,B,5,20,,30,\nKhoury,C,5,20,,,\nRizk,A,5,15,,,\n"
  with_log(rows, "KHOURY,35,1\nGone,70,4\nsaab\u{200f},25,\n", () => {
    expect run_command(usual_with_log).exit_code == 0
    expect_log("KHOURY,35,1\nGone,70,4\nsaab\u{200f},30,0\nAoun,10,0\nRizk,15,0\n")
  })
}

test "the peak of a meter that never settled is logged" with scenarios {
  with_block("Saab,A,10,25,10,40,flicker\n", () => {
    expect run_command(usual_with_log).stdout.contains("no steady reading")
    expect_log("Saab,40,0\n")
  })
}

test "the logbook is written even if the account is lost" with scenarios {
  with_block("Saab,A,10,25,,,\n", () => {
    process = start_command(usual_with_log)
    process.close_output()
    expect process.wait_for_exit(1m) == 3
    expect_log("Saab,25,0\n")
  })
}

test "a logbook in a missing folder exits with 3, after the account" with scenarios {
  with_list("name,phase,amps,surge\nBakery,A,10,30\n", () => {
    result = run_command("block.csv --limit 80 --imbalance 80 --speed 10 --log nowhere/log.csv")
    expect result.exit_code == 3 and result.stderr.contains("nowhere/log.csv")
    expect result.stdout == """
      Has power (1)
        Bakery  A  draws 10 A

      Load now: 10 A on A, 0 A on B, 0 A on C
      Simulated peaks: 30 A on A, 0 A on B, 0 A on C; widest gap 30 A

      """
    expect read_file("nowhere/log.csv") is none
  })
}

test "a full disk leaves the old logbook, and says so even after a signal" with scenarios {
  with_log("Saab,A,10,25,,,\n", "Saab,20,0\n", () => {
    scenarios.set_disk_fault(:full)
    process = start_command(usual_with_log)
    is_stopped = each(false, true)
    wait(1s)
    if is_stopped { process.signal(:int) }
    expect process.wait_for_exit(1m) == if is_stopped { 130 } else { 3 }
    expect process.stdout().starts_with("Has power (1)") and process.stderr().contains("log.csv")
    expect_log("Saab,20,0\n")
  })
}

// The faults include SIGTERM. These two start together, so a stopped run finds the same peaks.
test "a kill, a power cut or a failing disk leaves the old logbook or the new one" with scenarios {
  with_list("name,phase,amps,surge,kind\nSaab,A,10,25,homes\nKhoury,B,5,9,shop\n", () => {
    write_file("log.csv", log_header + "Gone,70,4\nSaab,20,0\n")
    scenarios.check_all_or_nothing("{usual_with_log} --speed 10")
  })
}

// Khoury waits for Saab, so a run that's stopped may never see its meter.
test "whatever fails, the logbook is the old one or has just what the run saw" with scenarios {
  old_rows = "Gone,70,4\nSaab,20,0\n"
  with_log("Saab,A,10,25,,,\nKhoury,B,5,9,,,\n", old_rows, () => {
    result = simulate(() => run_command("{usual_with_log} --speed 10"))
    if result.exit_code != 0 and read_file("log.csv") == log_header + old_rows { return }

    stopped = "Gone,70,4\nSaab,25,0\nKhoury,0,0\n"
    finished = "Gone,70,4\nSaab,25,0\nKhoury,9,0\n"
    if result.stdout.starts_with("Has power (2)") {
      expect_log(finished)
    } else if result.stdout.starts_with("Has power (1)") {
      expect_log(stopped)
    } else {
      // The account was lost, so nothing says how far the run got.
      expect [stopped, finished].any(rows => read_file("log.csv") == log_header + rows)
    }
  })
}

test "a wrong list strains the generator in only the first outage" with scenarios {
  list = """
    name,phase,amps,surge,kind,real_surge
    Bakery,A,10,30,shop,50
    Water pumps,A,10,30,pumps,60
    """
  with_list(list, () => {
    expect_account("block.csv --limit 80 --imbalance 80 --speed 10 --log log.csv", 1, """
      Has power (2)
        Bakery       A  draws 10 A
        Water pumps  A  draws 10 A

      Load now: 20 A on A, 0 A on B, 0 A on C
      Simulated peaks: 110 A on A, 0 A on B, 0 A on C; widest gap 110 A
      WARNING: the generator went past its limits, as the estimates were too low

      """)
    expect_account("block.csv --limit 80 --imbalance 80 --speed 10 --log log.csv", 0, """
      Has power (2)
        Bakery       A  draws 10 A
        Water pumps  A  draws 10 A

      Load now: 20 A on A, 0 A on B, 0 A on C
      Simulated peaks: 70 A on A, 0 A on B, 0 A on C; widest gap 70 A

      """)
    expect_log("Bakery,50,0\nWater pumps,60,0\n")
  })
}

test "only a building with no logged peak goes by its kind's, in today's list" with scenarios {
  list = """
    name,phase,amps,surge,kind
    Bakery,A,10,30,shop
    Grocer,A,10,30,shop
    Kiosk,A,1,2,shop
    """
  with_list(list, () => {
    write_file("log.csv", log_header + "Kiosk,12,0\nButcher,90,0\nBakery,25,0\n")
    expect_account("block.csv --limit 55 --imbalance 55 --speed 10 --log log.csv", 1, """
      Has power (2)
        Bakery  A  draws 10 A
        Kiosk   A  draws 1 A

      Left off (1)
        Grocer  A  with its 60 A surge (listed as 30 A), phase A could reach 71 A (limit 55)

      Load now: 11 A on A, 0 A on B, 0 A on C
      Simulated peaks: 30 A on A, 0 A on B, 0 A on C; widest gap 30 A

      """)

    write_file(
      "other.csv",
      """
        name,phase,amps,surge,kind,priority
        Clinic,A,70,75,clinic,high
        Kiosk,A,1,2,shop,
        Butcher,A,10,30,shop,
        """,
    )
    expect_account("other.csv --limit 80 --imbalance 80 --speed 10 --log log.csv", 1, """
      Has power (1)
        Clinic  A  draws 70 A

      Left off (2)
        Kiosk    A  with its 12 A surge (listed as 2 A), phase A could reach 82 A (limit 80)
        Butcher  A  with its 90 A surge (listed as 30 A), phase A could reach 160 A (limit 80)

      Load now: 70 A on A, 0 A on B, 0 A on C
      Simulated peaks: 75 A on A, 0 A on B, 0 A on C; widest gap 75 A

      """)
    expect_log("Kiosk,12,2\nButcher,90,2\nBakery,30,0\nGrocer,0,1\nClinic,75,0\n")
  })
}

test "an estimate is never logged as a peak" with scenarios {
  with_log("Saab,A,10,20,,,\nAoun,B,10,20,,,\nBlind,C,5,9,,,no_meter\n", "Saab,40,0\n", () => {
    expect run_command(usual_with_log).stderr.contains("Aoun (40 A on B)")
    expect_log("Saab,40,0\nAoun,20,0\nBlind,0,0\n")
  })
}

test "the named building gets the room, ahead of a higher priority" with scenarios {
  list = """
    name,phase,amps,surge,kind,priority,fault
    Clinic,A,30,40,clinic,high,
    Cold store,A,25,45,shop,low,
    """
  with_list(list, () => {
    expect_account("block.csv --limit 60 --imbalance 60 --speed 10 --first 'Cold store'", 1, """
      Has power (1)
        Cold store  A  draws 25 A

      Left off (1)
        Clinic  A  with its 40 A surge, phase A could reach 65 A (limit 60)

      Load now: 25 A on A, 0 A on B, 0 A on C
      Simulated peaks: 45 A on A, 0 A on B, 0 A on C; widest gap 45 A

      """)
  })
}

test "the named building starts alone, though another would fit beside it" with scenarios {
  list = """
    name,phase,amps,surge,kind,priority,fault
    Water pumps,A,10,40,pumps,,
    Bakery,A,10,30,shop,,
    """
  with_list(list, () => {
    expect_account("block.csv --limit 100 --imbalance 100 --speed 10 --first BAKERY", 0, """
      Has power (2)
        Water pumps  A  draws 10 A
        Bakery       A  draws 10 A

      Load now: 20 A on A, 0 A on B, 0 A on C
      Simulated peaks: 50 A on A, 0 A on B, 0 A on C; widest gap 50 A

      """)
  })
}

test "the other phases go on as usual after the named building" with scenarios {
  list = """
    name,phase,amps,surge,kind,priority,fault
    Clinic,A,10,25,clinic,high,
    Water pumps,B,10,30,pumps,high,
    Cold store,C,20,50,shop,low,
    """
  with_list(list, () => {
    expect_account("block.csv --limit 60 --imbalance 60 --speed 10 --first 'Cold store'", 0, """
      Has power (3)
        Clinic       A  draws 10 A
        Water pumps  B  draws 10 A
        Cold store   C  draws 20 A

      Load now: 10 A on A, 10 A on B, 20 A on C
      Simulated peaks: 25 A on A, 30 A on B, 50 A on C; widest gap 50 A

      """)
  })
}

test "a named building whose switch is dead is counted before the rest start" with scenarios {
  list = """
    name,phase,amps,surge,kind,priority,fault
    Bakery,A,10,30,shop,high,
    School,A,10,25,school,,
    Lift,A,10,30,lift,low,dead
    """
  with_list(list, () => {
    expect_account("block.csv --limit 60 --imbalance 60 --speed 10 --first Lift", 1, """
      Has power (1)
        Bakery  A  draws 10 A

      Left off (1)
        School  A  with its 25 A surge, phase A could reach 65 A (limit 60)

      Unknown, so treat as live and check by hand (1)
        Lift  A  its switch didn't answer; counted as 30 A

      Load now: 10 to 40 A on A, 0 A on B, 0 A on C
      Simulated peaks: 30 A on A, 0 A on B, 0 A on C; widest gap 30 A

      """)
  })
}

test "--first matches a name as the list compares them" with scenarios {
  with_block("Saab,A,10,25,,,\nCafé\u{200f},B,5,9,,,\n", () => {
    name = each("Café", "CAFÉ", " café ", "\u{200e}Cafe\u{301}")
    expect run_command("{usual} --first '{name}'").stderr.lines()[0].ends_with("(9 A on B)")
  })
}

test "the help shows --first, and doesn't say that it can be repeated" with scenarios {
  with_block("", () => {
    result = run_command("--help")
    expect result.exit_code == 0 and result.stdout.starts_with("usage: bring-back")
    expect result.stdout.lines()
      .has("  --first NAME      the one building to start first, and alone")
  })
}

test "a named building that doesn't fit is left off like any other, with a turn" with scenarios {
  with_block("Saab,A,10,25,,,\nKhoury,B,5,9,,,\nLift,A,20,{each(70, 101)},,,\n", () => {
    result = run_command("{usual_with_log} --first Lift")
    expect result.exit_code == 1 and result.stdout == run_command(usual).stdout
    expect_log("Saab,25,0\nKhoury,9,0\nLift,0,1\n")
  })
}

test "the logbook doesn't remember who was named, and the rest keep their order" with scenarios {
  list = """
    name,phase,amps,surge,kind,priority,fault
    Saab,A,20,30,homes,,
    Khoury,A,20,28,homes,,
    Haddad,A,20,26,homes,,
    Aoun,A,20,24,homes,,
    """
  with_list(list, () => {
    write_file("log.csv", log_header + "Saab,30,0\nKhoury,28,1\nHaddad,26,4\nAoun,24,4\n")
    outage = "block.csv --limit 40 --imbalance 40 --speed 10 --log log.csv"
    expect_account("{outage} --first Khoury", 1, """
      Has power (1)
        Khoury  A  draws 20 A

      Left off (3)
        Saab    A  with its 30 A surge, phase A could reach 50 A (limit 40)
        Haddad  A  with its 26 A surge, phase A could reach 46 A (limit 40)
        Aoun    A  with its 24 A surge, phase A could reach 44 A (limit 40)

      Load now: 20 A on A, 0 A on B, 0 A on C
      Simulated peaks: 28 A on A, 0 A on B, 0 A on C; widest gap 28 A

      """)
    expect_log("Saab,30,5\nKhoury,28,1\nHaddad,26,6\nAoun,24,6\n")
    expect_account(outage, 1, """
      Has power (1)
        Haddad  A  draws 20 A

      Left off (3)
        Saab    A  with its 30 A surge, phase A could reach 50 A (limit 40)
        Khoury  A  with its 28 A surge, phase A could reach 48 A (limit 40)
        Aoun    A  with its 24 A surge, phase A could reach 44 A (limit 40)

      Load now: 20 A on A, 0 A on B, 0 A on C
      Simulated peaks: 26 A on A, 0 A on B, 0 A on C; widest gap 26 A

      """)
    expect_account(outage, 1, """
      Has power (1)
        Aoun  A  draws 20 A

      Left off (3)
        Saab    A  with its 30 A surge, phase A could reach 50 A (limit 40)
        Khoury  A  with its 28 A surge, phase A could reach 48 A (limit 40)
        Haddad  A  with its 26 A surge, phase A could reach 46 A (limit 40)

      Load now: 20 A on A, 0 A on B, 0 A on C
      Simulated peaks: 24 A on A, 0 A on B, 0 A on C; widest gap 24 A

      """)
  })
}

test "naming a cold store that needs balance doesn't leave it dark" with scenarios {
  list = """
    name,phase,amps,surge,kind,priority
    Cold store,A,20,60,cold,high
    Saab,B,20,25,homes,
    Khoury,C,20,40,homes,
    Kiosk,C,10,10,shop,low
    """
  with_list(list, () => {
    expect_account("block.csv --limit 160 --imbalance 40 --first 'Cold store' --speed 10", 0, """
      Has power (4)
        Cold store  A  draws 20 A
        Saab        B  draws 20 A
        Khoury      C  draws 20 A
        Kiosk       C  draws 10 A

      Load now: 20 A on A, 20 A on B, 30 A on C
      Simulated peaks: 60 A on A, 25 A on B, 40 A on C; widest gap 40 A

      """)
  })
}

test "the others start as usual if going ahead wouldn't bring the named one on" with scenarios {
  list = """
    name,phase,amps,surge,kind,priority
    Cold store,C,16,44,shop,high
    Pharmacy,B,12,28,shop,high
    Bakery,A,13,30,shop,normal
    Barber,A,4,13,shop,low
    Rizk house,B,4,6,homes,low
    """
  with_list(list, () => {
    expect_account("block.csv --limit 160 --imbalance 30 --first 'Cold store' --speed 10", 0, """
      Has power (5)
        Cold store  C  draws 16 A
        Pharmacy    B  draws 12 A
        Bakery      A  draws 13 A
        Barber      A  draws 4 A
        Rizk house  B  draws 4 A

      Load now: 17 A on A, 16 A on B, 16 A on C
      Simulated peaks: 30 A on A, 28 A on B, 44 A on C; widest gap 30 A

      """)
  })
}

test "naming a lift that can never fit doesn't cost the clinic its power" with scenarios {
  list = """
    name,phase,amps,surge,kind,priority
    Lift,A,10,60,lift,low
    Clinic,B,20,50,clinic,high
    Kiosk,B,15,15,shop,low
    Saab,A,10,20,homes,
    Khoury,C,10,20,flats,
    """
  with_list(list, () => {
    expect_account("block.csv --limit 60 --imbalance 40 --first Lift --speed 10", 1, """
      Has power (4)
        Clinic  B  draws 20 A
        Kiosk   B  draws 15 A
        Saab    A  draws 10 A
        Khoury  C  draws 10 A

      Left off (1)
        Lift  A  with its 60 A surge, phase A could reach 70 A (limit 60)

      Load now: 10 A on A, 35 A on B, 10 A on C
      Simulated peaks: 20 A on A, 50 A on B, 20 A on C; widest gap 40 A

      """)
  })
}

const example: Str = embed "../examples/mar-mikhael.csv"

test "naming the example's lift holds up neither its clinic nor anyone else" with scenarios {
  with_list(example, () => {
    command = "block.csv --limit 160 --imbalance 70"
    result = run_command("{command} --first 'Hotel lift'")
    expect result.stderr.lines()[0] == run_command(command).stderr.lines()[0]
    line = result.stderr.lines().first_where(line => line.contains("Clinic settled")) else ""
    expect line[..6].trim().to_float() is some(seconds) and seconds < 6.0
    expect result.stdout.contains("Hotel lift  A  with its 140 A surge")
  })
}

test "a name that's pasted with a no-break space keeps its logged peak" with scenarios {
  list = """
    name,phase,amps,surge,kind,real_surge
    Bakery,A,10,30,shop,50
    Water\u{a0}pumps,A,10,30,pumps,60
    """
  with_list(list, () => {
    write_file("log.csv", log_header + "Bakery,50,0\nWater pumps,60,0\n")
    expect_account("block.csv --limit 80 --imbalance 80 --speed 10 --log log.csv", 0, """
      Has power (2)
        Bakery       A  draws 10 A
        Water\u{a0}pumps  A  draws 10 A

      Load now: 20 A on A, 0 A on B, 0 A on C
      Simulated peaks: 70 A on A, 0 A on B, 0 A on C; widest gap 70 A

      """)
    expect_log("Bakery,50,0\nWater pumps,60,0\n")
  })
}
