// These tests run the real main on a simulated machine.
import server/scenarios { CommandResult, run_command, start_command, write_file }

const header = "incident,district,unit,unit_type,en_route,arrived,canceled,distance\n"

const small_log = header + """
  4,South,Q1,quint,2026-03-01 12:00:00,2026-03-01 12:02:00,,
  1,North,E1,engine,2026-03-01 08:00:00,2026-03-01 08:03:00,yes,1.0
  1,North,E2,engine,2026-03-01 08:00:10,2026-03-01 08:04:30,,2.50
  2,North,E1,engine,2026-03-01 09:00:00,,2026-03-01 09:01:00,1.2
  3,South,E3,engine,2026-03-01 22:00:00,2026-03-02 01:00:00,,10
  4,South,E3,engine,,2026-03-01 12:03:00,,0.8
  """

fn with_tool(scene: fn()) {
  scenarios.run(main, autostart: false, files: [("small.csv", small_log)], scene)
}

test "each incident is listed with its trip, or the reason why it has none" with scenarios {
  expected = """
    incident,district,unit,hour,distance,seconds,left_out
    1,North,E2,8,2.5,260,
    2,North,,,,,every engine was canceled
    3,South,E3,22,10,10800,
    4,South,,,,,the first engine has no usable en route time

    """
  with_tool(() => {
    expect run_command("small.csv") == CommandResult { stdout: expected }
    expect run_command("- small.csv", input: small_log) == CommandResult { stdout: expected }
  })
}

test "--engine says which units are engines" with scenarios {
  with_tool(() => {
    listed = run_command("small.csv --engine Quint --engine engine").stdout
    expect listed.contains("1,North,E2,") and listed.contains("4,South,Q1,12,,120,\n")
    expect not run_command("small.csv --engine quint").stdout.contains("North")
  })
}

test "a bad log exits with 1, and a missing one with 2" with scenarios {
  with_tool(() => {
    write_file("bad.csv", "{header}5,,E1,engine,,,,\n")
    expect run_command("small.csv bad.csv")
      == CommandResult { exit_code: 1, stderr: "firetimes: bad.csv:2: district is blank\n" }
    write_file("binary.csv", [u8(255)])
    expect run_command("binary.csv")
      == CommandResult { exit_code: 1, stderr: "firetimes: binary.csv: not UTF-8 text\n" }
    expect run_command("x")
      == CommandResult { exit_code: 2, stderr: "firetimes: \"x\": no such file or folder\n" }
    expect run_command("").exit_code == 2
  })
}

test "a reader that goes away ends the tool with 141" with scenarios {
  with_tool(() => {
    process = start_command("small.csv")
    process.close_output()
    expect process.wait_for_exit(1m) == 141
  })
}
