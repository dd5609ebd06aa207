// What `--log` saves, what the next run makes of it, and what's left when saving fails.
import server/scenarios { read_file, run_command, start_command, wait, write_file }
import ../main {
  expect_account, expect_log, log_header, usual, usual_with_log, with_block, with_list, with_log,
}

test "a missing or empty logbook is begun, and changes nothing in the run" with scenarios {
  with_block("\"Saab, Sr.\",A,10,25,10,30,\nDead,B,5,9,,,dead\n", () => {
    if each(false, true) { write_file("log.csv", "") }
    expect run_command(usual_with_log).stdout == run_command(usual).stdout
    expect_log("\"Saab, Sr.\",30,0\nDead,0,0\n")
  })
}

test "old rows keep their order, spelling and higher peaks, and new ones follow" with scenarios {
  rows = "Aoun,A,5,10,,,\nSaab,B,5,20,,30,\nKhoury,C,5,20,,,\nRizk,A,5,15,,,\n"
  with_log(rows, "KHOURY,35,1\nGone,70,4\nsaab\u{200f},25,\n", () => {
    expect run_command(usual_with_log).exit_code == 0
    expect_log("KHOURY,35,1\nGone,70,4\nsaab\u{200f},30,0\nAoun,10,0\nRizk,15,0\n")
  })
}

test "the peak of a meter that never settled is logged" with scenarios {
  with_block("Saab,A,10,25,10,40,flicker\n", () => {
    expect run_command(usual_with_log).stdout.contains("no steady reading")
    expect_log("Saab,40,0\n")
  })
}

test "only a lack of room earns a turn, above even that of an unlisted building" with scenarios {
  rows = """
    Tower,A,60,101,,,
    Garage,A,10,40,80,90,
    Stuck,C,5,5,,,jammed
    Mute,C,5,5,,,mute
    Saab,B,10,25,,,lost_order
    """
  with_log(rows, "Gone,0,8\nStuck,0,1\nMute,0,2\nSaab,0,3\n", () => {
    expect run_command(usual_with_log).exit_code == 1
    expect_log("Gone,0,8\nStuck,0,1\nMute,0,2\nSaab,25,3\nTower,0,9\nGarage,90,9\n")
  })
}

test "an estimate is never logged as a peak" with scenarios {
  with_log("Saab,A,10,20,,,\nAoun,B,10,20,,,\nBlind,C,5,9,,,no_meter\n", "Saab,40,0\n", () => {
    expect run_command(usual_with_log).stderr.contains("Aoun (40 A on B)")
    expect_log("Saab,40,0\nAoun,20,0\nBlind,0,0\n")
  })
}

test "a wrong list strains the generator in only the first outage" with scenarios {
  list = """
    name,phase,amps,surge,kind,real_surge
    Bakery,A,10,30,shop,50
    Water pumps,A,10,30,pumps,60
    """
  with_list(list, () => {
    expect_account("block.csv --limit 80 --imbalance 80 --speed 10 --log log.csv", 1, """
      Has power (2)
        Bakery       A  draws 10 A
        Water pumps  A  draws 10 A

      Load now: 20 A on A, 0 A on B, 0 A on C
      Simulated peaks: 110 A on A, 0 A on B, 0 A on C; widest gap 110 A
      WARNING: the generator went past its limits, as the estimates were too low

      """)
    expect_account("block.csv --limit 80 --imbalance 80 --speed 10 --log log.csv", 0, """
      Has power (2)
        Bakery       A  draws 10 A
        Water pumps  A  draws 10 A

      Load now: 20 A on A, 0 A on B, 0 A on C
      Simulated peaks: 70 A on A, 0 A on B, 0 A on C; widest gap 70 A

      """)
    expect_log("Bakery,50,0\nWater pumps,60,0\n")
  })
}

test "a building that was opened again isn't started in the next outage" with scenarios {
  list = """
    name,phase,amps,surge,kind,real_amps,real_surge
    Garage,A,10,40,workshop,70,80
    Saab,A,10,25,homes,,
    """
  with_list(list, () => {
    outage = "block.csv --limit 100 --imbalance 60 --log log.csv --speed 10"
    first = run_command(outage)
    expect first.exit_code == 1 and first.stderr.contains("opened")
    expect first.stdout == """
      Has power (1)
        Saab  A  draws 10 A

      Left off (1)
        Garage  A  with its 80 A surge (listed as 40 A), phase A could lead B by 90 A (limit 60)

      Load now: 10 A on A, 0 A on B, 0 A on C
      Simulated peaks: 80 A on A, 0 A on B, 0 A on C; widest gap 80 A
      WARNING: the generator went past its limits, as the estimates were too low

      """
    expect_log("Garage,80,1\nSaab,25,0\n")
    expect_account(outage, 1, """
      Has power (1)
        Saab  A  draws 10 A

      Left off (1)
        Garage  A  with its 80 A surge (listed as 40 A), phase A could lead B by 90 A (limit 60)

      Load now: 10 A on A, 0 A on B, 0 A on C
      Simulated peaks: 25 A on A, 0 A on B, 0 A on C; widest gap 25 A

      """)
    expect_log("Garage,80,2\nSaab,25,0\n")
  })
}

test "only a building with no logged peak goes by its kind's, in today's list" with scenarios {
  list = """
    name,phase,amps,surge,kind
    Bakery,A,10,30,shop
    Grocer,A,10,30,shop
    Kiosk,A,1,2,shop
    """
  with_list(list, () => {
    write_file("log.csv", log_header + "Kiosk,12,0\nButcher,90,0\nBakery,25,0\n")
    expect_account("block.csv --limit 55 --imbalance 55 --speed 10 --log log.csv", 1, """
      Has power (2)
        Bakery  A  draws 10 A
        Kiosk   A  draws 1 A

      Left off (1)
        Grocer  A  with its 60 A surge (listed as 30 A), phase A could reach 71 A (limit 55)

      Load now: 11 A on A, 0 A on B, 0 A on C
      Simulated peaks: 30 A on A, 0 A on B, 0 A on C; widest gap 30 A

      """)

    write_file(
      "other.csv",
      """
        name,phase,amps,surge,kind,priority
        Clinic,A,70,75,clinic,high
        Kiosk,A,1,2,shop,
        Butcher,A,10,30,shop,
        """,
    )
    expect_account("other.csv --limit 80 --imbalance 80 --speed 10 --log log.csv", 1, """
      Has power (1)
        Clinic  A  draws 70 A

      Left off (2)
        Kiosk    A  with its 12 A surge (listed as 2 A), phase A could reach 82 A (limit 80)
        Butcher  A  with its 90 A surge (listed as 30 A), phase A could reach 160 A (limit 80)

      Load now: 70 A on A, 0 A on B, 0 A on C
      Simulated peaks: 75 A on A, 0 A on B, 0 A on C; widest gap 75 A

      """)
    expect_log("Kiosk,12,2\nButcher,90,2\nBakery,30,0\nGrocer,0,1\nClinic,75,0\n")
  })
}

test "a name that's pasted with a no-break space keeps its logged peak" with scenarios {
  list = """
    name,phase,amps,surge,kind,real_surge
    Bakery,A,10,30,shop,50
    Water\u{a0}pumps,A,10,30,pumps,60
    """
  with_list(list, () => {
    write_file("log.csv", log_header + "Bakery,50,0\nWater pumps,60,0\n")
    expect_account("block.csv --limit 80 --imbalance 80 --speed 10 --log log.csv", 0, """
      Has power (2)
        Bakery       A  draws 10 A
        Water\u{a0}pumps  A  draws 10 A

      Load now: 20 A on A, 0 A on B, 0 A on C
      Simulated peaks: 70 A on A, 0 A on B, 0 A on C; widest gap 70 A

      """)
    expect_log("Bakery,50,0\nWater pumps,60,0\n")
  })
}

test "the logbook is written even if the account is lost" with scenarios {
  with_block("Saab,A,10,25,,,\n", () => {
    process = start_command(usual_with_log)
    process.close_output()
    expect process.wait_for_exit(1m) == 3
    expect_log("Saab,25,0\n")
  })
}

test "a logbook in a missing folder exits with 3, after the account" with scenarios {
  with_list("name,phase,amps,surge\nBakery,A,10,30\n", () => {
    result = run_command("block.csv --limit 80 --imbalance 80 --speed 10 --log nowhere/log.csv")
    expect result.exit_code == 3 and result.stderr.contains("nowhere/log.csv")
    expect result.stdout == """
      Has power (1)
        Bakery  A  draws 10 A

      Load now: 10 A on A, 0 A on B, 0 A on C
      Simulated peaks: 30 A on A, 0 A on B, 0 A on C; widest gap 30 A

      """
    expect read_file("nowhere/log.csv") is none
  })
}

test "a full disk leaves the old logbook, and says so even after a signal" with scenarios {
  with_log("Saab,A,10,25,,,\n", "Saab,20,0\n", () => {
    scenarios.set_disk_fault(:full)
    process = start_command(usual_with_log)
    is_stopped = each(false, true)
    wait(1s)
    if is_stopped { process.signal(:int) }
    expect process.wait_for_exit(1m) == if is_stopped { 130 } else { 3 }
    expect process.stdout().starts_with("Has power (1)") and process.stderr().contains("log.csv")
    expect_log("Saab,20,0\n")
  })
}

// The faults include SIGTERM. These two start together, so a stopped run finds the same peaks.
test "a kill, a power cut or a failing disk leaves the old logbook or the new one" with scenarios {
  with_list("name,phase,amps,surge,kind\nSaab,A,10,25,homes\nKhoury,B,5,9,shop\n", () => {
    write_file("log.csv", log_header + "Gone,70,4\nSaab,20,0\n")
    scenarios.check_all_or_nothing("{usual_with_log} --speed 10")
  })
}

// Khoury waits for Saab, so a run that's stopped may never see its meter.
test "whatever fails, the logbook is the old one or has just what the run saw" with scenarios {
  old_rows = "Gone,70,4\nSaab,20,0\n"
  with_log("Saab,A,10,25,,,\nKhoury,B,5,9,,,\n", old_rows, () => {
    result = simulate(() => run_command("{usual_with_log} --speed 10"))
    if result.exit_code != 0 and read_file("log.csv") == log_header + old_rows { return }

    stopped = "Gone,70,4\nSaab,25,0\nKhoury,0,0\n"
    finished = "Gone,70,4\nSaab,25,0\nKhoury,9,0\n"
    if result.stdout.starts_with("Has power (2)") {
      expect_log(finished)
    } else if result.stdout.starts_with("Has power (1)") {
      expect_log(stopped)
    } else {
      // The account was lost, so nothing says how far the run got.
      expect [stopped, finished].any(rows => read_file("log.csv") == log_header + rows)
    }
  })
}
