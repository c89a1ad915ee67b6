// These tests run the real main on a simulated machine.
import server/scenarios { CommandResult, run_command }
import ./helpers { file_of, used_file_of }

fn with_records(rows: [Str], scene: fn()) {
  text = file_of(rows)
  scenarios.run(main, autostart: false, files: [("log.csv", text)], scene)
}

const example: [u8] = embed "../examples/pumps.csv"
const example_report: [u8] = embed "../examples/pumps-report.txt"

test "the example's report is the one that's kept beside it" with scenarios {
  with_records([], () => {
    expect run_command("report -", input: example)
      == CommandResult { stdout: example_report.utf8_lossy() }
    expect run_command("report - --risk 25", input: example).stdout.contains("25% fail by")
    expect run_command("report - --repeats 99", input: example).stdout.contains("No device keeps")
    expect run_command("report - --risk 100", input: example).exit_code == 2
  })
}

test "check lists the notes in the file's order" with scenarios {
  rows = [
    "2026-01-01,fit,P1,battery,A,500",
    "2026-02-01,fit,P1,battery,B\u{1b},900",
    "2026-03-01,reading,P1,,,20",
  ]

  with_records(rows, () => {
    expect run_command("check log.csv") == CommandResult {
      stdout: """
        line 3: A must have left P1 battery by 2026-02-01, since B\u{fffd} is there.
        line 4: P1's meter went back, from 900 on line 3 to 20. It's taken to be a new meter, which started at 0.
        3 records, 2 notes.

        """,
    }

    expect run_command("check -", input: "date,event\n")
      == CommandResult { stdout: "0 records, 0 notes.\n" }
  })
}

test "a meter that's replaced unread gets a note, which the report counts" with scenarios {
  rows = [
    "2025-01-01,fit,P1,battery,A,1000,,,,Acme",
    "2025-04-11,reading,P1,,,2000",
    "2025-05-01,meter,P1",
    "2025-05-11,reading,P1,,,100",
    "2025-01-01,fit,P2,battery,B,50,,,,Acme",
    "2025-05-01,reading,P2,,,650",
    "2025-05-01,meter,P2",
    "2025-05-01,meter,P3",
  ]

  with_records(rows, () => {
    expect run_command("lives log.csv") == CommandResult {
      stdout: """
        part,kind,supplier,condition,from,to,hours,basis,fate,devices,earlier_hours
        A,battery,Acme,new,2025-01-01,,1300,estimated,in_use,P1,0
        B,battery,Acme,new,2025-01-01,,600,read,in_use,P2,0

        """,
    }

    expect run_command("check log.csv") == CommandResult {
      stdout: """
        line 4: P1's old meter wasn't read, so its last days count as unread.
        8 records, 1 note.

        """,
    }

    expect run_command("report log.csv").stdout.contains("has 1 note on the records.\n")
  })
}

// The simulated clock starts on 2027-03-01.
test "a date in the future is pointed out" with scenarios {
  with_records(["2062-01-01,repair,P1", "2027-03-02,repair,P1"], () => {
    expect run_command("check log.csv")
      == CommandResult { stdout: "line 2: 2062-01-01 is in the future.\n2 records, 1 note.\n" }
  })
}

test "a date before 1980 can't be read, and is listed with the other mistakes" with scenarios {
  rows = [
    "0025-01-01,fit,P1,battery,A,,,,,Acme",
    "2025-06-01,reading,P1,,,1000",
    "2025-09-01,remove,P1,battery,A,2000,failed",
  ]

  with_records(rows, () => {
    expect run_command("check log.csv")
      == CommandResult { exit_code: 1, stderr: "partlife: line 2: 0025-01-01 is before 1980\n" }

    two_mistakes = file_of(["1979-12-31,fit,P1,battery,A", rows[1], "2025-09-01,reading,P1"])
    expect run_command("lives -", input: two_mistakes) == CommandResult {
      exit_code: 1,
      stderr: "partlife: line 2: 1979-12-31 is before 1980\npartlife: line 4: hours is missing\n",
    }
  })
}

test "the first day of 1980 is read" with scenarios {
  with_records(["1980-01-01,fit,P1,battery,A,0,,,,Acme", "1980-02-01,reading,P1,,,300"], () => {
    expect run_command("lives log.csv") == CommandResult {
      stdout: """
        part,kind,supplier,condition,from,to,hours,basis,fate,devices,earlier_hours
        A,battery,Acme,new,1980-01-01,,300,read,in_use,P1,0

        """,
    }
  })
}

const travels: [Str] = [
  "2026-01-01,fit,P1,battery,A,1000,,,,Acme",
  "2026-02-01,reading,P1,,,1300",
  "2026-02-01,fit,P2,battery,A,50",
  "2026-06-01,repair,P2,battery,A,1050.5",
  "2026-07-01,reading,P2,,,1100",
  "2026-07-01,remove,P3,battery,=B,70,precaution",
]

test "lives lists every life, safely for a spreadsheet" with scenarios {
  with_records(travels, () => {
    expect run_command("lives log.csv") == CommandResult {
      stdout: """
        part,kind,supplier,condition,from,to,hours,basis,fate,devices,earlier_hours
        A,battery,Acme,new,2026-01-01,2026-06-01,1300.5,estimated,failed,P1 > P2,0
        A,battery,Acme,repaired,2026-06-01,,49.5,read,in_use,P2,0
        "'=B","battery","unknown","new","","2026-07-01","","unknown","precaution","P3","0"

        """,
    }
  })
}

test "part shows where a part has been" with scenarios {
  with_records(travels, () => {
    expect run_command("part log.csv a") == CommandResult {
      stdout: """
        A: battery, supplier Acme

        First life: about 1,300 hours, failed
          slot        from        to                 hours  outcome
          P1 battery  2026-01-01  by 2026-02-01  about 300  removed unexplained (removal inferred)
          P2 battery  2026-02-01  2026-06-01         1,000  failed

        After a repair: 49 hours, in use
          slot        from        to  hours  outcome
          P2 battery  2026-06-01         49  in use

        """,
    }

    expect run_command("part log.csv Z")
      == CommandResult { exit_code: 1, stderr: "partlife: no device has held a part named Z\n" }
  })
}

const used_parts: [Str] = [
  "2025-01-01,fit,P1,battery,A,Acme,500,,1200.5",
  "2025-01-01,fit,P2,battery,B,Acme,0,,2024-12-01",
  "2025-01-01,fit,P3,battery,C,Acme,70,,Unknown",
  "2025-01-01,fit,P4,battery,D,Acme,90,,2024-12-01",
  "2025-01-01,fit,P5,battery,E,Acme,40,,2025-01-01",
  "2025-01-31,remove,P1,battery,A,,800,working",
  "2025-01-31,repair,P2,battery,B,,200",
  "2025-01-31,remove,P3,battery,C,,370,failed",
  "2025-01-31,fit,P3,battery,A,,370",
  "2025-03-02,reading,P2,,,,400",
  "2025-03-02,reading,P3,,,,470",
]

test "lives gives each life's earlier hours" with scenarios {
  with_records([], () => {
    expect run_command("lives -", input: used_file_of(used_parts)) == CommandResult {
      stdout: """
        part,kind,supplier,condition,from,to,hours,basis,fate,devices,earlier_hours
        A,battery,Acme,new,2025-01-01,,1600.5,read,in_use,P1 > P3,1200.5
        B,battery,Acme,new,2025-01-01,2025-01-31,406.66,estimated,failed,P2,206.66
        C,battery,Acme,new,2025-01-01,2025-01-31,,unknown,failed,P3,
        D,battery,Acme,new,2025-01-01,,,unknown,in_use,P4,
        E,battery,Acme,new,2025-01-01,,0,read,in_use,P5,0
        B,battery,Acme,repaired,2025-01-31,,200,read,in_use,P2,0

        """,
    }
  })
}

test "part shows what a part had run before the records, unless it was new" with scenarios {
  input = used_file_of(used_parts)
  with_records([], () => {
    expect run_command("part - B", input: input) == CommandResult {
      stdout: """
        B: battery, supplier Acme

        First life: about 406 hours, failed
          before the records: about 206 hours
          slot        from        to          hours  outcome
          P2 battery  2025-01-01  2025-01-31    200  failed

        After a repair: 200 hours, in use
          slot        from        to  hours  outcome
          P2 battery  2025-01-31        200  in use

        """,
    }

    expect run_command("part - A", input: input).stdout.contains("records: 1,200 hours\n")
    expect run_command("part - C", input: input).stdout
      .contains("over 300 hours, failed\n  before the records: unknown hours\n")
    expect run_command("part - E", input: input).stdout.contains("0 hours, in use\n  slot")
  })
}

test "curves counts survivors, and keeps repaired parts and unknown hours apart" with scenarios {
  rows = [
    "2026-01-01,fit,P1,battery,A,0,,,,Volta",
    "2026-01-01,fit,P2,battery,B,0,,,,acme",
    "2026-01-01,fit,P3,battery,C,0,,,,Volta",
    "2026-01-01,fit,P3,rotor,R,0,,,,Volta",
    "2026-02-01,repair,P1,battery,A,100",
    "2026-03-01,remove,P1,battery,A,150,failed",
    "2026-03-01,remove,P2,battery,B,200,precaution",
    "2026-03-01,reading,P3,,,300",
    "2026-03-01,remove,P4,battery,D,400,failed,,,Volta",
  ]

  with_records(rows, () => {
    expect run_command("curves log.csv") == CommandResult {
      stdout: """
        kind,supplier,hours,at_risk,failures,working,low,high
        battery,Volta,100,2,1,0.5000,0.0060,0.9104
        battery,all new parts,100,3,1,0.6667,0.0541,0.9452
        battery,repaired parts,50,1,1,0.0000,0.0000,1.0000

        """,
    }
  })
}

test "each failure has its message and exit code" with scenarios {
  with_records(["2026-01-01,fit,P1,battery", "2026-01-01,reading,P1"], () => {
    expect run_command("check log.csv") == CommandResult {
      exit_code: 1,
      stderr: "partlife: line 2: part is missing\npartlife: line 3: hours is missing\n",
    }

    expect run_command("check -", input: [0xff])
      == CommandResult { exit_code: 1, stderr: "partlife: the records aren't UTF-8 text\n" }
    expect run_command("check x")
      == CommandResult { exit_code: 2, stderr: "partlife: \"x\": no such file or folder\n" }
    expect run_command("check").exit_code == 2
  })
}
