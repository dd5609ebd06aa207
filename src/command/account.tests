// What the account says of each building, and the exit code that goes with it.
import server/scenarios { run_command, start_command }
import ../main { Sample, expect_account, rows_of, usual, with_block, with_list }

test "a block that fits is all reconnected" with scenarios {
  with_block("Saab,A,10,25,,,\nKhoury,B,12,20,11,20,\n", () => {
    result = run_command(usual)
    expect result.exit_code == 0
    expect result.stdout == """
      Has power (2)
        Saab    A  draws 10 A
        Khoury  B  draws 11 A

      Load now: 10 A on A, 11 A on B, 0 A on C
      Simulated peaks: 25 A on A, 20 A on B, 0 A on C; widest gap 25 A

      """
    expect result.stderr.lines().map(line => line[9..]) == [
      "Closing Saab (25 A on A)",
      "  Saab settled at 10 A, after a peak of 25 A",
      "Closing Khoury (20 A on B)",
      "  Khoury settled at 11 A, after a peak of 20 A",
    ]
  })
}

test "a list with no buildings has only the totals, and exits with 0" with scenarios {
  with_list("name,phase,amps,surge\n", () => {
    expect_account("block.csv --limit 80 --imbalance 0 --speed 10", 0, """
      Load now: 0 A on A, 0 A on B, 0 A on C
      Simulated peaks: 0 A on A, 0 A on B, 0 A on C; widest gap 0 A

      """)
  })
}

test "the account says why each building was left off" with scenarios {
  rows = """
    Tower,A,60,101,,,
    Lift,B,20,70,,,
    Stuck,C,5,5,,,jammed
    Mute,C,10,30,,,mute
    Blind,B,5,9,,,no_meter
    Saab,A,10,25,,,lost_order
    """
  with_block(rows, () => {
    result = run_command(usual)
    expect result.exit_code == 1
    expect result.stdout == """
      Has power (2)
        Blind  B  no steady reading; counted as 9 A
        Saab   A  draws 10 A

      Left off (3)
        Tower  A  with its 101 A surge, phase A could reach 111 A (limit 100)
        Lift   B  with its 70 A surge, phase B could lead C by 79 A (limit 60)
        Stuck  C  its switch was still open after 3 attempts

      Unknown, so treat as live and check by hand (1)
        Mute  C  its switch didn't answer; counted as 30 A

      Load now: 10 A on A, 0 to 9 A on B, 0 to 30 A on C
      Simulated peaks: 25 A on A, 9 A on B, 30 A on C; widest gap 30 A

      """
  })
}

test "each sort of fault ends under the heading that's known to be true" with scenarios {
  list = """
    name,phase,amps,surge,kind,fault
    Saab,A,10,25,homes,lost_order
    Print shop,A,5,10,shop,jammed
    Church hall,B,30,40,hall,mute
    Garage,C,9,9,workshop,no_meter
    """
  with_list(list, () => {
    expect_account("block.csv --limit 100 --imbalance 100 --speed 10", 1, """
      Has power (2)
        Saab    A  draws 10 A
        Garage  C  no steady reading; counted as 9 A

      Left off (1)
        Print shop  A  its switch was still open after 3 attempts

      Unknown, so treat as live and check by hand (1)
        Church hall  B  its switch didn't answer; counted as 40 A

      Load now: 10 A on A, 0 to 40 A on B, 0 to 9 A on C
      Simulated peaks: 25 A on A, 40 A on B, 9 A on C; widest gap 40 A

      """)
  })
}

test "a surge that nobody could have predicted is owned up to" with scenarios {
  with_block("Saab,A,10,25,10,150,\n", () => {
    result = run_command(usual)
    expect result.exit_code == 1
    expect result.stderr.contains("Saab surged to 150 A, above the predicted 25 A")
    expect result.stdout.contains("WARNING")
  })
}

test "a building that's far bigger than listed is opened again, and the rest go on" with scenarios {
  with_block("Garage,A,10,40,80,90,\nSaab,A,10,25,,,\n", () => {
    result = run_command(usual)
    expect result.stderr.contains("Garage draws more than there's room for, and is being opened")
    expect result.stdout.starts_with("""
      Has power (1)
        Saab  A  draws 10 A

      Left off (1)
        Garage  A  with its 90 A surge (listed as 40 A), phase A could lead B by 100 A (limit 60)

      Load now: 10 A on A, 0 A on B, 0 A on C
      """)
  })
}

test "a building isn't opened again for a surge on another phase" with scenarios {
  list = """
    name,phase,amps,surge,kind,real_amps,real_surge
    Clinic,A,10,20,clinic,30,30
    Pumps,B,10,20,pumps,50,75
    School,C,30,40,school,,
    """
  with_list(list, () => {
    result = run_command(usual)
    expect not result.stderr.contains("is being opened")
    expect result.stdout.ends_with("widest gap 45 A\n")
    expect result.exit_code == 0
  })
}

test "every building is printed exactly once, however wrong the list is" (samples: List<Sample>)
    with scenarios {
  with_block(rows_of(samples), () => {
    result = run_command(usual)
    expect result.exit_code <= 1
    for id in 0..samples.size { expect result.stdout.count("<{id}>") == 1 }
    expect not result.stdout.contains("overlooked")
  })
}

test "an account that can't be written exits with 3" with scenarios {
  with_block("Saab,A,10,25,,,\n", () => {
    process = start_command(usual)
    process.close_output()
    expect process.wait_for_exit(1m) == 3
  })
}
