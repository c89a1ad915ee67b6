// These tests run the real main on a simulated machine.
import server/scenarios { CommandResult, run_command }
import ./helpers { file_of }

fn with_records(rows: [Str], scene: fn()) {
  text = file_of(rows)
  scenarios.run(main, autostart: false, files: [("log.csv", text)], scene)
}

const example: [u8] = embed "../examples/pumps.csv"
const example_report: [u8] = embed "../examples/pumps-report.txt"

test "the example's report is the one that's kept beside it" with scenarios {
  with_records([], () => {
    expect run_command("report -", input: example)
      == CommandResult { stdout: example_report.utf8_lossy() }
    expect run_command("report - --risk 25", input: example).stdout.contains("25% fail by")
    expect run_command("report - --repeats 99", input: example).stdout.contains("No device keeps")
    expect run_command("report - --risk 100", input: example).exit_code == 2
  })
}

test "check lists the notes in the file's order" with scenarios {
  rows = [
    "2026-01-01,fit,P1,battery,A,,500",
    "2026-02-01,fit,P1,battery,B\u{1b},,900",
    "2026-03-01,reading,P1,,,,20",
  ]

  with_records(rows, () => {
    expect run_command("check log.csv") == CommandResult {
      stdout: """
        line 3: A must have left P1 battery by 2026-02-01, since B\u{fffd} is there.
        line 4: P1's meter went back, from 900 on line 3 to 20. It's taken to be a new meter, which started at 0.
        3 records, 2 notes.

        """,
    }

    expect run_command("check -", input: "date,event\n")
      == CommandResult { stdout: "0 records, 0 notes.\n" }
  })
}

test "a meter that's replaced unread gets a note, which the report counts" with scenarios {
  rows = [
    "2025-01-01,fit,P1,battery,A,Acme,1000",
    "2025-04-11,reading,P1,,,,2000",
    "2025-05-01,meter,P1",
    "2025-05-11,reading,P1,,,,100",
    "2025-01-01,fit,P2,battery,B,Acme,50",
    "2025-05-01,reading,P2,,,,650",
    "2025-05-01,meter,P2",
    "2025-05-01,meter,P3",
  ]

  with_records(rows, () => {
    expect run_command("lives log.csv") == CommandResult {
      stdout: """
        part,kind,supplier,condition,from,to,hours,basis,fate,devices,earlier_hours
        A,battery,Acme,new,2025-01-01,,1300,estimated,in_use,P1,0
        B,battery,Acme,new,2025-01-01,,600,read,in_use,P2,0

        """,
    }

    expect run_command("check log.csv") == CommandResult {
      stdout: """
        line 4: P1's old meter wasn't read, so its last days count as unread.
        8 records, 1 note.

        """,
    }

    expect run_command("report log.csv").stdout.contains("has 1 note on the records.\n")
  })
}

// The simulated clock starts on 2027-03-01.
test "a date in the future is pointed out" with scenarios {
  with_records(["2062-01-01,repair,P1", "2027-03-02,repair,P1"], () => {
    expect run_command("check log.csv")
      == CommandResult { stdout: "line 2: 2062-01-01 is in the future.\n2 records, 1 note.\n" }
  })
}

test "a date before 1980 can't be read, and is listed with the other mistakes" with scenarios {
  rows = [
    "0025-01-01,fit,P1,battery,A,Acme",
    "2025-06-01,reading,P1,,,,1000",
    "2025-09-01,remove,P1,battery,A,,2000,failed",
  ]

  with_records(rows, () => {
    expect run_command("check log.csv")
      == CommandResult { exit_code: 1, stderr: "partlife: line 2: 0025-01-01 is before 1980\n" }

    two_mistakes = file_of(["1979-12-31,fit,P1,battery,A", rows[1], "2025-09-01,reading,P1"])
    expect run_command("lives -", input: two_mistakes) == CommandResult {
      exit_code: 1,
      stderr: "partlife: line 2: 1979-12-31 is before 1980\npartlife: line 4: hours is missing\n",
    }
  })
}

test "the first day of 1980 is read" with scenarios {
  with_records(["1980-01-01,fit,P1,battery,A,Acme,0", "1980-02-01,reading,P1,,,,300"], () => {
    expect run_command("lives log.csv") == CommandResult {
      stdout: """
        part,kind,supplier,condition,from,to,hours,basis,fate,devices,earlier_hours
        A,battery,Acme,new,1980-01-01,,300,read,in_use,P1,0

        """,
    }
  })
}

const travels: [Str] = [
  "2026-01-01,fit,P1,battery,A,Acme,1000",
  "2026-02-01,reading,P1,,,,1300",
  "2026-02-01,fit,P2,battery,A,,50",
  "2026-06-01,repair,P2,battery,A,,1050.5",
  "2026-07-01,reading,P2,,,,1100",
  "2026-07-01,remove,P3,battery,=B,,70,precaution",
]

test "lives lists every life, safely for a spreadsheet" with scenarios {
  with_records(travels, () => {
    expect run_command("lives log.csv") == CommandResult {
      stdout: """
        part,kind,supplier,condition,from,to,hours,basis,fate,devices,earlier_hours
        A,battery,Acme,new,2026-01-01,2026-06-01,1300.5,estimated,failed,P1 > P2,0
        A,battery,Acme,repaired,2026-06-01,,49.5,read,in_use,P2,0
        "'=B","battery","unknown","new","","2026-07-01","","unknown","precaution","P3","0"

        """,
    }
  })
}

test "part shows where a part has been" with scenarios {
  with_records(travels, () => {
    expect run_command("part log.csv a") == CommandResult {
      stdout: """
        A: battery, supplier Acme

        First life: about 1,300 hours, failed
          slot        from        to                 hours  outcome
          P1 battery  2026-01-01  by 2026-02-01  about 300  removed unexplained (removal inferred)
          P2 battery  2026-02-01  2026-06-01         1,000  failed

        After a repair: 49 hours, in use
          slot        from        to  hours  outcome
          P2 battery  2026-06-01         49  in use

        """,
    }

    expect run_command("part log.csv Z")
      == CommandResult { exit_code: 1, stderr: "partlife: no device has held a part named Z\n" }
  })
}

const used_parts: [Str] = [
  "2025-01-01,fit,P1,battery,A,Acme,500,,1200.5",
  "2025-01-01,fit,P2,battery,B,Acme,0,,2024-12-01",
  "2025-01-01,fit,P3,battery,C,Acme,70,,Unknown",
  "2025-01-01,fit,P4,battery,D,Acme,90,,2024-12-01",
  "2025-01-01,fit,P5,battery,E,Acme,40,,2025-01-01",
  "2025-01-31,remove,P1,battery,A,,800,working",
  "2025-01-31,repair,P2,battery,B,,200",
  "2025-01-31,remove,P3,battery,C,,370,failed",
  "2025-01-31,fit,P3,battery,A,,370",
  "2025-03-02,reading,P2,,,,400",
  "2025-03-02,reading,P3,,,,470",
]

test "lives gives each life's earlier hours" with scenarios {
  with_records([], () => {
    expect run_command("lives -", input: file_of(used_parts)) == CommandResult {
      stdout: """
        part,kind,supplier,condition,from,to,hours,basis,fate,devices,earlier_hours
        A,battery,Acme,new,2025-01-01,,1600.5,read,in_use,P1 > P3,1200.5
        B,battery,Acme,new,2025-01-01,2025-01-31,406.66,estimated,failed,P2,206.66
        C,battery,Acme,new,2025-01-01,2025-01-31,,unknown,failed,P3,
        D,battery,Acme,new,2025-01-01,,,unknown,in_use,P4,
        E,battery,Acme,new,2025-01-01,,0,read,in_use,P5,0
        B,battery,Acme,repaired,2025-01-31,,200,read,in_use,P2,0

        """,
    }
  })
}

test "part shows what a part had run before the records, unless it was new" with scenarios {
  input = file_of(used_parts)
  with_records([], () => {
    expect run_command("part - B", input: input) == CommandResult {
      stdout: """
        B: battery, supplier Acme

        First life: about 406 hours, failed
          before the records: about 206 hours
          slot        from        to          hours  outcome
          P2 battery  2025-01-01  2025-01-31    200  failed

        After a repair: 200 hours, in use
          slot        from        to  hours  outcome
          P2 battery  2025-01-31        200  in use

        """,
    }

    expect run_command("part - A", input: input).stdout.contains("records: 1,200 hours\n")
    expect run_command("part - C", input: input).stdout
      .contains("over 300 hours, failed\n  before the records: unknown hours\n")
    expect run_command("part - E", input: input).stdout.contains("0 hours, in use\n  slot")
  })
}

test "curves counts survivors, and keeps repaired parts and unknown hours apart" with scenarios {
  rows = [
    "2026-01-01,fit,P1,battery,A,Volta,0",
    "2026-01-01,fit,P2,battery,B,acme,0",
    "2026-01-01,fit,P3,battery,C,Volta,0",
    "2026-01-01,fit,P3,rotor,R,Volta,0",
    "2026-02-01,repair,P1,battery,A,,100",
    "2026-03-01,remove,P1,battery,A,,150,failed",
    "2026-03-01,remove,P2,battery,B,,200,precaution",
    "2026-03-01,reading,P3,,,,300",
    "2026-03-01,remove,P4,battery,D,Volta,400,failed",
  ]

  with_records(rows, () => {
    expect run_command("curves log.csv") == CommandResult {
      stdout: """
        kind,supplier,hours,at_risk,failures,working,low,high
        battery,Volta,100,2,1,0.5000,0.0060,0.9104
        battery,all new parts,100,3,1,0.6667,0.0541,0.9452
        battery,repaired parts,50,1,1,0.0000,0.0000,1.0000

        """,
    }
  })
}

test "each failure has its message and exit code" with scenarios {
  with_records(["2026-01-01,fit,P1,battery", "2026-01-01,reading,P1"], () => {
    expect run_command("check log.csv") == CommandResult {
      exit_code: 1,
      stderr: "partlife: line 2: part is missing\npartlife: line 3: hours is missing\n",
    }

    expect run_command("check -", input: [0xff])
      == CommandResult { exit_code: 1, stderr: "partlife: the records aren't UTF-8 text\n" }
    expect run_command("check x")
      == CommandResult { exit_code: 2, stderr: "partlife: \"x\": no such file or folder\n" }
    expect run_command("check").exit_code == 2
  })
}

const fleet: [Str] = [
  "2023-01-01,fit,P1,battery,A1,Acme,0",
  "2023-01-01,fit,P2,battery,A2,Acme,0",
  "2023-01-01,fit,P3,battery,A3,Acme,0",
  "2024-01-01,repair,P1,battery,A1,,1000",
  "2024-01-01,remove,P2,battery,A2,,2000,failed",
  "2024-01-01,remove,P3,battery,A3,,3000,failed",
  "2024-01-01,fit,P5,battery,A4,Acme,0",
  "2024-02-01,repair,,,A2",
  "2025-01-01,remove,P1,battery,A1,,3000,precaution",
  "2025-01-01,fit,P4,battery,A2,,0",
  "2025-01-01,fit,P6,battery,A5,Acme,0",
  "2025-03-02,reading,P6,,,,1080",
  "2025-04-01,reading,P4,,,,900",
  "2025-04-01,reading,P5,,,,1140",
]

fn fleet_report(due_table: Str) -> CommandResult {
  CommandResult {
    stdout: """
      14 records up to 2025-04-01, on 5 parts.

      == battery ==

      What became of them
                        lives  failed  in use  precaution  working  unexplained  hours unknown
        Acme                5       3       2           0        0            0              0
        repaired parts      2       0       1           1        0            0              0

      Hours of use, with 95% ranges
                        10% fail by             half fail by        longest seen
        Acme            1,000 (1,000 to 2,000)  2,000 (1,000 to ?)         3,000
        repaired parts  not reached             not reached                2,000

      Still working after this many hours
                         500  1,000  1,500  2,000  2,500  3,000
        Acme            100%    80%    80%    40%    40%     0%
        repaired parts  100%   100%   100%   100%      -      -

      When to replace, so that about 10% fail in use
        Acme            at 1,000 hours
        repaired parts  at 1,000 hours, going by all new parts

      {due_table}

      No device keeps wearing them out.

      """,
  }
}

test "without --by, a part is as old as it was at its device's last record" with scenarios {
  input = file_of(fleet)
  with_records([], () => {
    expect run_command("report -", input: input) == fleet_report("""
      Due for replacement
        part  slot        hours  limit
        A4    P5 battery  1,140  1,000
        A5    P6 battery  1,080  1,000
      """)
  })
}

test "--by lists a part from the day that it will reach its limit" with scenarios {
  input = file_of(fleet)
  with_records([], () => {
    expect run_command("report - --by 2025-04-11", input: input) == fleet_report("""
      Due for replacement by 2025-04-11
        part  slot              hours  limit
        A5    P6 battery  about 1,800  1,000
        A4    P5 battery  about 1,165  1,000
        A2    P4 battery  about 1,000  1,000
      """)

    expect run_command("report - --by 2025-04-10", input: input) == fleet_report("""
      Due for replacement by 2025-04-10
        part  slot              hours  limit
        A5    P6 battery  about 1,782  1,000
        A4    P5 battery  about 1,162  1,000
      """)
  })
}

test "--by leaves a part as it is if its device's last record is on that date" with scenarios {
  input = file_of(fleet)
  with_records([], () => {
    expect run_command("report - --by 2025-04-01", input: input) == fleet_report("""
      Due for replacement by 2025-04-01
        part  slot              hours  limit
        A5    P6 battery  about 1,620  1,000
        A4    P5 battery        1,140  1,000
      """)
  })
}

test "--by rounds down, so a part at 999.99 hours isn't due" with scenarios {
  input = file_of(fleet).replace(",900,", ",989.01,")
  with_records([], () => {
    expect run_command("report - --by 2025-04-02", input: input) == fleet_report("""
      Due for replacement by 2025-04-02
        part  slot              hours  limit
        A5    P6 battery  about 1,638  1,000
        A4    P5 battery  about 1,142  1,000
      """)
  })
}

test "--by works with --risk, --repeats and earlier use" with scenarios {
  used: [Str] = [
    "2025-03-02,fit,P7,battery,A6,Acme,500,,2100",
    "2025-03-02,fit,P8,battery,A7,Acme,500,,unknown",
    "2025-03-22,reading,P7,,,,600",
    "2025-03-22,reading,P8,,,,540",
  ]

  input = file_of(fleet + used)
  repeats = each("", " --repeats 2")
  with_records([], () => {
    expect run_command("report - --risk 50 --by 2025-04-11{repeats}", input: input)
      == CommandResult {
        stdout: """
          18 records up to 2025-04-01, on 7 parts.

          == battery ==

          What became of them
                            lives  failed  in use  precaution  working  unexplained  hours unknown
            Acme                7       3       4           0        0            0              1
            repaired parts      2       0       1           1        0            0              0

          Hours of use, with 95% ranges
                            50% fail by         half fail by        longest seen
            Acme            2,000 (1,000 to ?)  2,000 (1,000 to ?)         3,000
            repaired parts  not reached         not reached                2,000

          Still working after this many hours
                             500  1,000  1,500  2,000  2,500  3,000
            Acme            100%    80%    80%    40%    40%     0%
            repaired parts  100%   100%   100%   100%      -      -

          When to replace, so that about 50% fail in use
            Acme            at 2,000 hours
            repaired parts  at 2,000 hours, going by all new parts

          Due for replacement by 2025-04-11
            part  slot              hours  limit
            A6    P7 battery  about 2,300  2,000
            A7    P8 battery      over 80  2,000

          No device keeps wearing them out.

          """,
      }
  })
}

test "--by can't be before the last record, if there is one" with scenarios {
  input = file_of(fleet)
  date = each("2025-03-31", "1979-12-31")
  with_records([], () => {
    expect run_command("report - --by {date}", input: input) == CommandResult {
      exit_code: 2,
      stderr: "partlife: --by can't be before the last record, 2025-04-01\n",
    }

    expect run_command("report log.csv --by {date}")
      == CommandResult { stdout: "There are no records.\n" }
  })
}

test "--by takes only a date that's written as in the records" with scenarios {
  date = each("2025-04-31", "2025-4-11", "11/04/2025", "2025-04-11T00:00:00Z", "20250", "")
  with_records([], () => {
    refusal = run_command("report log.csv --by={date}")
    expect refusal.exit_code == 2 and refusal.stdout == "" and refusal.stderr.contains("--by")
  })
}

test "no other command takes --by" with scenarios {
  command = each("check log.csv", "lives log.csv", "curves log.csv", "part log.csv A")
  with_records([], () => {
    expect run_command("{command} --by 2025-04-11")
      == CommandResult { exit_code: 2, stderr: "partlife: unknown option --by (see --help)\n" }
  })
}

test "a slip, an unrecorded new meter and too fast a rise are told apart" with scenarios {
  rows = [
    "2026-01-01,fit,P1,battery,A,Acme,1000",
    "2026-02-01,reading,P1,,,,12000",
    "2026-03-01,reading,P1,,,,1400",
    "2026-01-01,fit,P2,battery,B,Acme,0",
    "2026-06-01,reading,P2,,,,2000",
    "2026-07-01,fit,P2,battery,C,Acme,200",
    "2026-08-01,reading,P2,,,,500",
    "2026-01-01,fit,P3,battery,D,Acme,0",
    "2026-01-11,reading,P3,,,,100",
    "2026-01-21,reading,P3,,,,365",
  ]

  with_records(rows, () => {
    expect run_command("check log.csv") == CommandResult {
      stdout: """
        line 3: P1's meter ran faster than the clock, from 1000 on line 2 to 12000. The next reading fits the earlier one, so this one is ignored.
        line 7: P2's meter went back, from 2000 on line 6 to 200. It's taken to be a new meter, which started at 0.
        line 7: B must have left P2 battery by 2026-07-01, since C is there.
        line 11: P3's meter ran faster than the clock, from 100 on line 10 to 365. The hours between the two count as unread.
        10 records, 4 notes.

        """,
    }

    expect run_command("lives log.csv") == CommandResult {
      stdout: """
        part,kind,supplier,condition,from,to,hours,basis,fate,devices,earlier_hours
        A,battery,Acme,new,2026-01-01,,400,read,in_use,P1,0
        B,battery,Acme,new,2026-01-01,2026-07-01,2200,estimated,unexplained,P2,0
        D,battery,Acme,new,2026-01-01,,200,estimated,in_use,P3,0
        C,battery,Acme,new,2026-07-01,,300,read,in_use,P2,0

        """,
    }
  })
}

test "check notes each repeat and each inferred repair" with scenarios {
  rows = [
    "2026-01-01,fit,P1,battery,A,Acme,0",
    "2026-01-02,fit,P1,battery,A",
    "2026-03-01,remove,P1,battery,A,,600,failed",
    "2026-03-03,remove,P1,battery,A,,,working",
    "2026-04-01,fit,P2,battery,A,,0",
    "2026-05-01,repair,P2,battery,A,,300",
    "2026-05-01,remove,P2,battery,A,,305,failed",
    "2026-06-01,remove,P3,battery,B,Acme,900,failed",
    "2026-06-02,repair,,,B",
    "2026-06-10,repair,,,B",
  ]

  with_records(rows, () => {
    expect run_command("check log.csv") == CommandResult {
      stdout: """
        line 3: A was already in P1 battery, so it's taken to have stayed there.
        line 5: A had already left P1 battery, so the first reason given stands.
        line 6: A had failed, so it must have been repaired.
        line 7: A failed twice that day, which counts as once.
        line 8: A's hours since that day's repair are set aside: 5.
        line 9: B was in P3 battery with no fitting recorded, so its hours there are unknown.
        line 11: B hasn't been fitted since its repair on line 10, so this repair isn't counted as a failure.
        10 records, 7 notes.

        """,
    }
  })
}

test "part shows the estimated hours up to an inferred removal" with scenarios {
  rows = [
    "2026-01-01,fit,P1,battery,A,Acme,1000",
    "2026-01-31,reading,P1,,,,1300",
    "2026-02-10,fit,P2,battery,A,,50",
    "2026-06-01,remove,P2,battery,A,,850,precaution",
  ]

  with_records(rows, () => {
    expect run_command("part log.csv a") == CommandResult {
      stdout: """
        A: battery, supplier Acme

        First life: about 1,200 hours, removed as a precaution
          slot        from        to                 hours  outcome
          P1 battery  2026-01-01  by 2026-02-10  about 400  removed unexplained (removal inferred)
          P2 battery  2026-02-10  2026-06-01           800  removed as a precaution

        """,
    }

    expect run_command("part log.csv Z")
      == CommandResult { exit_code: 1, stderr: "partlife: no device has held a part named Z\n" }
  })
}

test "a repair's reading counts on its own date, even after its part left" with scenarios {
  rows = [
    "2026-01-01,fit,P1,battery,A,Acme,0",
    "2026-03-02,remove,P1,battery,A,,600,failed",
    "2026-03-02,fit,P1,battery,B,Acme,600",
    "2026-04-01,repair,P1,battery,A,,750",
  ]

  with_records(rows, () => {
    expect run_command("lives log.csv") == CommandResult {
      stdout: """
        part,kind,supplier,condition,from,to,hours,basis,fate,devices,earlier_hours
        A,battery,Acme,new,2026-01-01,2026-03-02,600,read,failed,P1,0
        B,battery,Acme,new,2026-03-02,,150,read,in_use,P1,0

        """,
    }
  })
}

test "report has a section for each kind, and no limit for a better supplier" with scenarios {
  rows = [
    "2025-01-01,fit,P1,battery,V1,Volta,0",
    "2025-06-01,remove,P1,battery,V1,,500,failed",
    "2025-01-01,fit,P2,battery,V2,Volta,0",
    "2025-06-01,remove,P2,battery,V2,,600,failed",
    "2025-01-01,fit,P3,battery,V3,Volta,0",
    "2025-06-01,remove,P3,battery,V3,,700,failed",
    "2025-01-01,fit,P4,battery,V4,Volta,0",
    "2025-06-01,remove,P4,battery,V4,,800,failed",
    "2025-01-01,fit,P5,battery,V5,Volta,0",
    "2025-06-01,remove,P5,battery,V5,,900,failed",
    "2025-01-01,fit,P6,battery,A6,Acme,0",
    "2025-09-01,reading,P6,,,,2000",
    "2025-01-01,fit,P7,battery,A7,Acme,0",
    "2025-09-01,reading,P7,,,,2000",
    "2025-01-01,fit,P8,battery,A8,Acme,0",
    "2025-09-01,reading,P8,,,,2000",
    "2025-01-01,fit,P9,battery,A9,Acme,0",
    "2025-09-01,reading,P9,,,,2000",
    "2025-01-01,fit,P10,battery,A10,Acme,0",
    "2025-09-01,reading,P10,,,,2000",
    "2025-06-01,fit,P1,battery,U,,500",
    "2025-09-01,reading,P1,,,,1100",
    "2025-01-01,fit,P6,motor,M,Acme,0",
  ]

  with_records(rows, () => {
    expect run_command("report log.csv") == CommandResult {
      stdout: """
        23 records up to 2025-09-01, on 12 parts.

        == battery ==

        What became of them
                            lives  failed  in use  precaution  working  unexplained  hours unknown
          Acme                  5       0       5           0        0            0              0
          Volta                 5       5       0           0        0            0              0
          unknown supplier      1       0       1           0        0            0              0
          all new parts        11       5       6           0        0            0              0

        Hours of use, with 95% ranges
                            10% fail by       half fail by    longest seen
          Acme              not reached       not reached            2,000
          Volta             500 (500 to 600)  700 (500 to ?)           900
          unknown supplier  not reached       not reached              600
          all new parts     600 (500 to 700)  not reached            2,000

        Still working after this many hours
                             500  1,000  1,500  2,000
          Acme              100%   100%   100%   100%
          Volta              80%     0%     0%     0%
          unknown supplier  100%      -      -      -
          all new parts      91%    51%    51%    51%

        Each supplier against the others, at the same ages
                 failures  expected      p  verdict
          Acme          0       3.2  0.002  lasts longer
          Volta         5       1.8  0.002  fails sooner

        When to replace, so that about 10% fail in use
          Acme              too few failures to say
          Volta             at 500 hours
          unknown supplier  at 600 hours, going by all new parts

        Due for replacement
          part  slot        hours  limit
          U     P1 battery    600    600

        No device keeps wearing them out.

        == motor ==

        What became of them
                lives  failed  in use  precaution  working  unexplained  hours unknown
          Acme      1       0       1           0        0            0              0

        Hours of use, with 95% ranges
                10% fail by  half fail by  longest seen
          Acme  not reached  not reached          2,000

        Still working after this many hours
                 500  1,000  1,500  2,000
          Acme  100%   100%   100%   100%

        When to replace, so that about 10% fail in use
          Acme  too few failures to say

        No device keeps wearing them out.

        """,
    }
  })
}

test "two duds are left out of the advice, and three rule out a schedule" with scenarios {
  rows = [
    "2025-01-01,fit,P1,battery,B1,Acme,0",
    "2025-01-01,remove,P1,battery,B1,,0,failed",
    "2025-01-01,fit,P2,battery,B2,Acme,0",
    "2025-01-01,remove,P2,battery,B2,,0.5,failed",
    "2025-01-01,fit,P3,battery,B3,Acme,0",
    "2025-06-01,remove,P3,battery,B3,,900,failed",
    "2025-01-01,fit,P4,battery,B4,Acme,0",
    "2025-06-01,remove,P4,battery,B4,,1000,failed",
    "2025-01-01,fit,P5,battery,B5,Acme,0",
    "2025-06-01,remove,P5,battery,B5,,1100,failed",
    "2025-01-01,fit,P6,battery,B6,Acme,0",
    "2025-06-01,remove,P6,battery,B6,,1200,failed",
    "2025-01-01,fit,P7,battery,B7,Volta,0",
    "2025-01-01,remove,P7,battery,B7,,0,failed",
    "2025-01-01,fit,P8,battery,B8,Volta,0",
    "2025-01-01,remove,P8,battery,B8,,0,failed",
    "2025-01-01,fit,P9,battery,B9,Volta,0",
    "2025-01-01,remove,P9,battery,B9,,0.99,failed",
  ]

  with_records(rows, () => {
    expect run_command("report log.csv") == CommandResult {
      stdout: """
        18 records up to 2025-06-01, on 9 parts.

        == battery ==

        What became of them
                         lives  failed  in use  precaution  working  unexplained  hours unknown
          Acme               6       6       0           0        0            0              0
          Volta              3       3       0           0        0            0              0
          all new parts      9       9       0           0        0            0              0

        Hours of use, with 95% ranges
                         10% fail by   half fail by    longest seen
          Acme           0 (0 to 900)  900 (0 to ?)           1,200
          Volta          0 (0 to 0)    0 (0 to ?)                 0
          all new parts  0 (0 to 0)    0 (0 to 1,100)         1,200

        Still working after this many hours
                         200  400  600  800  1,000  1,200
          Acme           67%  67%  67%  67%    33%     0%
          Volta           0%   0%   0%   0%     0%     0%
          all new parts  44%  44%  44%  44%    22%     0%

        Each supplier against the others, at the same ages
                 failures  expected      p  verdict
          Acme          6       7.6  0.068  no clear difference
          Volta         3       1.4  0.068  no clear difference

        When to replace, so that about 10% fail in use
          Acme   at 900 hours, leaving out 2 failures within an hour
          Volta  no schedule would help, since 10% fail within an hour

        No device keeps wearing them out.

        """,
    }
  })
}
