// Who starts first when nobody is named, in one outage and from one to the next.
import server/scenarios { run_command, write_file }
import ../main { expect_account, expect_log, log_header, usual_with_log, with_block, with_list }

test "a lift that can't start doesn't cost the clinic its power" with scenarios {
  list = """
    name,phase,amps,surge,kind,priority
    Clinic,A,15,55,clinic,high
    Kiosk,A,20,20,shop,low
    Saab,B,10,20,homes,
    Pharmacy,C,10,25,pharmacy,high
    Lift,B,10,90,lift,high
    """
  with_list(list, () => {
    expect_account("block.csv --limit 100 --imbalance 50 --speed 10", 1, """
      Has power (4)
        Clinic    A  draws 15 A
        Kiosk     A  draws 20 A
        Saab      B  draws 10 A
        Pharmacy  C  draws 10 A

      Left off (1)
        Lift  B  with its 90 A surge, phase B could lead C by 90 A (limit 50)

      Load now: 35 A on A, 10 A on B, 10 A on C
      Simulated peaks: 55 A on A, 20 A on B, 25 A on C; widest gap 45 A

      """)
  })
}

test "a lift with no way in still starts when a school draws more than listed" with scenarios {
  list = """
    name,phase,amps,surge,kind,priority,real_amps
    Lift,A,10,50,lift,high,
    Kiosk,A,5,5,shop,low,
    Bakery,B,25,25,bakery,,
    School,C,5,25,school,,25
    """
  with_list(list, () => {
    expect_account("block.csv --limit 100 --imbalance 30 --speed 10", 0, """
      Has power (4)
        Lift    A  draws 10 A
        Kiosk   A  draws 5 A
        Bakery  B  draws 25 A
        School  C  draws 25 A

      Load now: 15 A on A, 25 A on B, 25 A on C
      Simulated peaks: 55 A on A, 25 A on B, 25 A on C; widest gap 30 A

      """)
  })
}

test "a kiosk doesn't pass a hospice that waits for the first of its kind" with scenarios {
  list = """
    name,phase,amps,surge,kind,priority
    Pumps,A,20,50,pumps,high
    Mill,B,20,50,mill,high
    Lift,C,20,50,lift,high
    Care home,B,20,30,homes,high
    Hospice,C,20,30,homes,high
    Kiosk,C,25,25,shop,low
    Barber,A,10,10,barber,low
    """
  with_list(list, () => {
    expect_account("block.csv --limit 50 --imbalance 40 --speed 10", 1, """
      Has power (5)
        Pumps      A  draws 20 A
        Care home  B  draws 20 A
        Hospice    C  draws 20 A
        Kiosk      C  draws 25 A
        Barber     A  draws 10 A

      Left off (2)
        Mill  B  with its 50 A surge, phase B could reach 70 A (limit 50)
        Lift  C  with its 50 A surge, phase C could reach 95 A (limit 50)

      Load now: 30 A on A, 20 A on B, 45 A on C
      Simulated peaks: 50 A on A, 30 A on B, 45 A on C; widest gap 30 A

      """)
  })
}

test "whoever has the highest turn goes first, within their priority" with scenarios {
  list = """
    name,phase,amps,surge,priority
    Khoury,A,30,40,
    Haddad,A,30,40,
    Saab,A,30,40,
    Garage,A,30,40,low
    """
  with_list(list, () => {
    write_file("log.csv", log_header + "SAAB,,2\nKhoury,40,1\nGarage,0,5\n")
    expect_account("block.csv --limit 75 --imbalance 75 --speed 10 --log log.csv", 1, """
      Has power (2)
        Khoury  A  draws 30 A
        Saab    A  draws 30 A

      Left off (2)
        Haddad  A  with its 40 A surge, phase A could reach 100 A (limit 75)
        Garage  A  with its 40 A surge, phase A could reach 100 A (limit 75)

      Load now: 60 A on A, 0 A on B, 0 A on C
      Simulated peaks: 70 A on A, 0 A on B, 0 A on C; widest gap 70 A

      """)
    expect_log("SAAB,40,2\nKhoury,40,1\nGarage,0,7\nHaddad,0,6\n")
    expect_account("block.csv --limit 75 --imbalance 75 --speed 10 --log log.csv", 1, """
      Has power (2)
        Haddad  A  draws 30 A
        Saab    A  draws 30 A

      Left off (2)
        Khoury  A  with its 40 A surge, phase A could reach 100 A (limit 75)
        Garage  A  with its 40 A surge, phase A could reach 100 A (limit 75)

      Load now: 60 A on A, 0 A on B, 0 A on C
      Simulated peaks: 70 A on A, 0 A on B, 0 A on C; widest gap 70 A

      """)
    expect_log("SAAB,40,2\nKhoury,40,8\nGarage,0,9\nHaddad,40,6\n")
  })
}

test "with room for only one of four homes, each has power once in four outages" with scenarios {
  var rows = ""
  for id in 0..4 { rows += "<{id}>,A,50,{50 + id},,,\n" }
  with_block(rows, () => {
    lit = List.filled_by(8, _ => "{run_command(usual_with_log).stdout.lines()[1][2..5]}")
    expect lit == ["<3>", "<2>", "<1>", "<0>", "<3>", "<2>", "<1>", "<0>"]
  })
}
