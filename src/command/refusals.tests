// Mistakes in the options, the list or the logbook, which end the command before any switch moves.
import server/scenarios { CommandResult, read_file, run_command, write_file }
import ../main { header, log_header, usual, usual_with_log, with_block, with_list }

test "a mistake in the list or the options exits with 2, before any switch moves" with scenarios {
  with_block("Saab,A,10,25,,,\nKhoury,A,10,5,,,\n", () => {
    expect run_command("x --limit 1 --imbalance 1")
      == CommandResult { exit_code: 2, stderr: "bring-back: \"x\": no such file or folder\n" }
    expect run_command(usual)
      == CommandResult { exit_code: 2, stderr: "bring-back: line 3: surge is less than amps\n" }
    expect run_command("block.csv --limit 100").stderr.contains("--imbalance")
    expect run_command("{usual} --speed 0").stderr.contains("--speed")
  })
}

test "a misspelled column is refused, and named" with scenarios {
  with_list("name,phase,amps,surge,priorty\nClinic,A,10,30,high\n", () => {
    expect run_command("block.csv --limit 80 --imbalance 80 --speed 10")
      == CommandResult { exit_code: 2, stderr: "bring-back: \"priorty\" isn't a known column\n" }
  })
}

test "a name that isn't listed is refused before any switch moves, and repeated" with scenarios {
  with_list("name,phase,amps,surge\nWater pumps,A,10,40\nBakery,A,10,30\n", () => {
    name = each("Bakry", "Water", "")
    expect run_command("block.csv --limit 100 --imbalance 100 --log log.csv --first '{name}'")
      == CommandResult {
        exit_code: 2,
        stderr: "bring-back: --first: \"{name}\" isn't in the list\n",
      }

    expect read_file("log.csv") is none
  })
}

test "--first is refused if it's given twice, though other options may be" with scenarios {
  with_block("Saab,A,10,25,,,\nKhoury,B,5,9,,,\n", () => {
    result = run_command("{usual} --first Saab --first {each("Saab", "Khoury")}")
    expect result.exit_code == 2 and result.stdout == ""
    expect result.stderr.contains("--first") and result.stderr.contains("only be given once")
    expect run_command("{usual} --first Saab --limit 90").exit_code == 0
  })
}

test "a list with ditto marks is refused before any switch moves" with scenarios {
  with_priorities = """
    name,phase,amps,surge,kind,priority
    Saab,A,10,20,homes,
    Khoury,B,10,20,",low
    Care home,C,10,20,",high

    """
  in_last_column = """
    name,phase,amps,surge,kind
    Saab,A,10,20,homes
    Haddad,A,10,20,homes
    Khoury,B,10,20,"
    Care home,C,10,20,"

    """
  (list, line) = each((with_priorities, 3), (in_last_column, 4))
  with_list(list, () => {
    expect run_command("{usual} --speed 10") == CommandResult {
      exit_code: 2,
      stderr: "bring-back: line {line}: a cell has a line break; look for a stray \" mark\n",
    }
  })
}

test "a refused list begins no logbook, and the list can't be its own logbook" with scenarios {
  with_block("Saab,A,10,25,,,\n", () => {
    expect run_command("x --limit 1 --imbalance 1 --log log.csv").exit_code == 2
    expect read_file("log.csv") is none
    expect run_command("{usual} --log block.csv").exit_code == 2
    expect read_file("block.csv") == header + "Saab,A,10,25,,,\n"
  })
}

test "a bad logbook is refused before any switch moves, and left untouched" with scenarios {
  with_list("name,phase,amps,surge\nBakery,A,10,30\n", () => {
    (contents, message) = each(
      (log_header + "Bakery,50,0\nbakery,35,1\n", "log.csv: line 3: bakery is listed twice"),
      ("name,peak\nBakery,50\n", `log.csv: there's no "turn" column`),
    )

    write_file("log.csv", contents)
    expect run_command("block.csv --limit 80 --imbalance 80 --speed 10 --log log.csv")
      == CommandResult { exit_code: 2, stderr: "bring-back: {message}\n" }
    expect read_file("log.csv") == contents
  })
}

test "a logbook whose names differ only in their spacing is refused, and untouched" with scenarios {
  with_list("name,phase,amps,surge\nWater pumps,A,10,30\n", () => {
    contents = log_header + "Water pumps,60,0\nWater  pumps,55,1\n"
    write_file("log.csv", contents)
    expect run_command("block.csv --limit 80 --imbalance 80 --log log.csv --speed 10")
      == CommandResult {
        exit_code: 2,
        stderr: "bring-back: log.csv: line 3: Water  pumps is listed twice\n",
      }

    expect read_file("log.csv") == contents
  })
}

test "a logbook that can't be read isn't taken for an empty one" with scenarios {
  with_block("Saab,A,10,25,,,\n", () => {
    latin = concat([log_header, "Caf", [u8(0xe9)], ",50,0\n"])
    write_file("log.csv", latin)
    result = run_command(usual_with_log)
    expect result.exit_code == 2 and result.stdout == "" and result.stderr.contains("log.csv")
    expect scenarios.read_file_bytes("log.csv") == latin
  })
}
