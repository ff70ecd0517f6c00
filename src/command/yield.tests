// The command with --turbine, --year and --report.
import server/scenarios { CommandResult, read_file, run_command, write_file }
import ../main { chart, curve_rows, with_river }

const for_2027 = "--turbine curve --year 2027"

test "a turbine and a year put the yield on the chart, whatever is slack" with scenarios {
  with_river(28, () => {
    svg = chart("{for_2027} --slack 2")
    expect svg.contains(">Turbine 020.0°<") and svg.contains("438.0 MWh")
  })
}

test "a turbine and a year from 1900 to 2200 each need the other, and a report needs them"
    with scenarios {
  with_river(28, () => {
    for (options, words) in [
      ("--turbine curve", "each need the other"),
      ("--year 2027", "each need the other"),
      ("--report", "--report needs --turbine"),
      ("--turbine curve --year 1899", "1900"),
      ("--turbine curve --year 2201", "2200"),
    ] {
      result = run_command("in periods {options}")
      expect (result.exit_code, result.stdout) == (2, "") and result.stderr.contains(words)
    }
  })
}

test "the power curve is treated like the other inputs" with scenarios {
  with_river(28, () => {
    expect run_command("in periods {for_2027} -o ./curve")
      == CommandResult { exit_code: 2, stderr: "tidal: the chart would overwrite curve\n" }
    expect read_file("curve") == curve_rows
    expect run_command("in periods --turbine x --year 2027")
      == CommandResult { exit_code: 2, stderr: "tidal: \"x\": no such file or folder\n" }

    write_file("curve", "speed,kw\n0.7,4\n2,100\n2,90\n")
    expect run_command("in periods {for_2027}") == CommandResult {
      exit_code: 1,
      stderr: "tidal: curve: line 4: the speed must be above that of the row before\n",
    }
  })
}

test "a refused yield prints nothing, and leaves an earlier chart alone" with scenarios {
  with_river(14, () => {
    write_file("chart.svg", "earlier")
    expect run_command("in periods {for_2027} -o chart.svg {each("", "--report")}")
      == CommandResult {
        exit_code: 1,
        stderr: "tidal: the record is 14.00 days long, and a yield needs 15 days\n",
      }

    expect read_file("chart.svg") == "earlier"
  })
}

test "a meter that only reads zero gets a chart, but no yield" with scenarios {
  with_river(28, () => {
    write_file("in", (read_file("in") else panic("the river was written")).replace(",1.5,", ",0,"))
    expect chart().contains("the water never moves")
    expect run_command("in periods {for_2027}") == CommandResult {
      exit_code: 1,
      stderr: "tidal: the meter read zero for 6 hours or more from 1970-01-01T00:00:00Z, "
        + "so it may have stopped\n",
    }
  })
}

const river_report = """
  heading: 020.0
  yield: 438.0 MWh
  capacity factor: 50.0%
  generating: 100.0%
  longest lull: 0 minutes
  fit explains: 100.0%
  dropped: none
  2027-01: 37.2 MWh
  2027-02: 33.6 MWh
  2027-03: 37.2 MWh
  2027-04: 36.0 MWh
  2027-05: 37.2 MWh
  2027-06: 36.0 MWh
  2027-07: 37.2 MWh
  2027-08: 37.2 MWh
  2027-09: 36.0 MWh
  2027-10: 37.2 MWh
  2027-11: 36.0 MWh
  2027-12: 37.2 MWh

  """

test "the report is printed instead of the chart, which -o still saves" with scenarios {
  set_time_limit(120s)
  with_river(28, () => {
    for options in ["--report", "--report -o chart.svg"] {
      expect run_command("in periods {for_2027} {options}")
        == CommandResult { stdout: river_report }
    }

    expect read_file("chart.svg") == chart(for_2027)
  })
}

test "there's no report if the chart can't be saved" with scenarios {
  with_river(28, () => {
    result = run_command("in periods {for_2027} --report -o missing/chart.svg")
    expect (result.exit_code, result.stdout) == (3, "")
  })
}

test "dropped rhythms are reported in order on one line, before the warning" with scenarios {
  with_river(27, () => {
    write_file("periods", "name,hours\nSa,8766\nM2,12.42\n\"M8\nyield: 9\",3.1\nN2,12.66\n")
    expect run_command("in periods {for_2027} --report").stdout.lines()[6..9] == [
      "dropped: Sa, M8�yield: 9, N2",
      "warning: the record is under 28 days, so this yield is rough",
      "2027-01: 37.2 MWh",
    ]
  })
}
