// These tests run the real main on a simulated machine, to try its options and exit codes. Those in
// end_to_end/ do the same, with a file for each subject.
import server/scenarios { CommandResult, run_command, start_command, write_file }
import ./end_to_end/helpers { busy_rows, header, line_of, small_log, town_log }

pub fn with_tool(scene: fn()) {
  scenarios.run(
    main,
    autostart: false,
    files: [("small.csv", small_log), ("town.csv", town_log())],
    scene,
  )
}

test "the options set the standard" with scenarios {
  with_tool(() => {
    options = "--target 300 --percentile 80 --also 25 --min-incidents 40 --confidence 90"
    output = run_command("town.csv {options} --resamples 200 --seed 5").stdout
    expect line_of(output, "Target") == "Target: 80% of calls reached within 5:00 of travel"
    expect line_of(output, "District").ends_with("time 25th 80th 80th, 90% interval Verdict")
    expect line_of(output, "Far").ends_with("meets") and line_of(output, "Isle").ends_with("meets")
    expect line_of(output, "Intervals") == "Intervals use 200 resamples, with seed 5."

    bad = each("--target 0", "--percentile 100", "--also 0", "--confidence 100", "--resamples 9")
    expect run_command("town.csv {bad}").exit_code == 2
  })
}

test "every option reaches the report, and so does every default" with scenarios {
  chosen = Standard {
    percent: 75,
    seconds: 150,
    other_percents: [20, 40, 60, 99],
    min_incidents: 30,
    resampling: Resampling { resamples: 110, confidence: 70, seed: -3 },
  }

  all_options = "--percentile 75 --target 150 --also 99 --also 20 --also 60 --also 40 "
    + "--min-incidents 30 --resamples 110 --confidence 70 --seed -3 --periods 3,8,13,17,22 --miles"
    + " --max-distance 3"
  (options, standard, hours, distance_unit, max_distance) = each(
    ("", Standard {}, "6,10,16,20", "km", 50),
    (all_options[..], chosen, "3,8,13,17,22", "mi", 3),
  )
  log = header + busy_rows(1).join("")
  var dispatches = Dispatches.new(["engine"])
  dispatches.add_file(log)
  day = Day.read(hours) else panic("they're hours")
  settings = report.Settings { standard, day, distance_unit, max_distance }
  stdout = report.write(dispatches.logged(), settings)
  expect stdout.contains("Fitted lines")
  with_tool(() => expect run_command("- {options}", input: log) == CommandResult { stdout })
}

test "a bad log exits with 1, and a missing one with 2" with scenarios {
  with_tool(() => {
    write_file("bad.csv", "{header}5,,E1,engine,,,,\n")
    expect run_command("small.csv bad.csv")
      == CommandResult { exit_code: 1, stderr: "firetimes: bad.csv:2: district is blank\n" }
    write_file("binary.csv", [u8(255)])
    expect run_command("binary.csv")
      == CommandResult { exit_code: 1, stderr: "firetimes: binary.csv: not UTF-8 text\n" }
    expect run_command("x")
      == CommandResult { exit_code: 2, stderr: "firetimes: \"x\": no such file or folder\n" }
    expect run_command("").exit_code == 2
  })
}

test "a reader that goes away ends the tool with 141" with scenarios {
  with_tool(() => {
    process = start_command("small.csv")
    process.close_output()
    expect process.wait_for_exit(1m) == 141
  })
}
