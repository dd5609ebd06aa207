// Runs that are stopped by Ctrl-C or another signal.
import unix
import server/scenarios { start_command, wait }
import ../main {
  Draw, Sample, expect_log, header, rows_of, usual, usual_with_log, with_block, with_list, with_log,
}

test "Ctrl-C closes nothing more, sees out what's under way and prints the account" with scenarios {
  with_block("Saab,A,10,50,,,lost_reply\nKhoury,A,10,40,,,\n", () => {
    process = start_command(usual)
    wait(each(100ms, 1s, 4s))
    process.signal(:int)
    expect process.wait_for_exit(1m) == 130
    expect process.stdout().starts_with("""
      Has power (1)
        Saab  A  draws 10 A

      Left off (1)
        Khoury  A  the run was stopped while it was waiting
      """)
  })
}

// Blind starts first and its meter never answers, so the run is still going when the signal comes.
test "every building is printed exactly once, whenever Ctrl-C comes" (
  samples: List<Sample>,
  tenths: Draw,
) with scenarios {
  var list = "kind,priority,{header}blind,high,Blind,C,1,1,,,no_meter\n"
  for row in rows_of(samples).lines() { list += ",,{row}\n" }
  with_list(list, () => {
    process = start_command(usual)
    wait(100ms * tenths)
    process.signal(:int)
    expect process.wait_for_exit(3m) == 130
    for id in 0..samples.size { expect process.stdout().count("<{id}>") == 1 }
    expect process.stdout().count("Blind") == 1
  })
}

test "Ctrl-C sees out the named building's start, and closes nothing more" with scenarios {
  with_block("Saab,A,10,50,,,\nKhoury,B,10,40,,,\n", () => {
    process = start_command("{usual_with_log} --first Khoury")
    wait(1s)
    process.signal(:int)
    expect process.wait_for_exit(1m) == 130
    expect_log("Saab,0,0\nKhoury,40,0\n")
  })
}

test "the logbook is written after a signal, with the peak of a shed building" with scenarios {
  with_block("Garage,A,10,40,80,90,\nSaab,A,10,25,,,\n", () => {
    process = start_command(usual_with_log)
    wait(1s)
    (signal, exit_code) = each((unix.SignalKind.int, 130), (:term, 143), (:hup, 129))
    process.signal(signal)
    expect process.wait_for_exit(1m) == exit_code
    expect process.stderr().contains("is being opened")
    expect_log("Garage,90,0\nSaab,0,0\n")
  })
}

test "a stopped run changes no turn, even of a building that could never fit" with scenarios {
  with_log("Saab,A,10,50,,,\nKhoury,A,10,40,,,\nTower,A,60,101,,,\n", "Tower,0,3\n", () => {
    process = start_command(usual_with_log)
    wait(1s)
    process.signal(:int)
    expect process.wait_for_exit(1m) == 130
    expect_log("Tower,0,3\nSaab,50,0\nKhoury,0,0\n")
  })
}
