// Which files and options the command accepts, and how it refuses the rest.
import server/scenarios { CommandResult, read_file, run_command, write_file }
import ../main { chart, readings, readings_drawn, with_tool }

test "a bad reading stops the run, and leaves an earlier chart alone" with scenarios {
  with_tool(() => {
    write_file("chart.svg", "earlier")
    write_file("in", "{readings}\n2026-03-02 01:00,50.001,60\n")
    expect run_command("in periods -o chart.svg") == CommandResult {
      exit_code: 1,
      stderr: "tidal: in: line 13: the speed must be from 0 to 9 metres a second\n",
    }

    expect read_file("chart.svg") == "earlier"
  })
}

test "a reading of 9 m/s is allowed, and the first that's faster stops the run" with scenarios {
  with_tool(() => {
    fastest = "{readings}\n2026-03-02 01:00,9,60\n"
    write_file("in", fastest)
    expect chart().contains("peak 9.00 m/s")

    spike = each("9.01", "9.99", "32.767")
    write_file("in", "{fastest}2026-03-02 02:00,{spike},0\n2026-03-02 03:00,32.767,0\n")
    expect run_command("in periods -o chart.svg") == CommandResult {
      exit_code: 1,
      stderr: "tidal: in: line 14: the speed must be from 0 to 9 metres a second\n",
    }

    expect read_file("chart.svg") is none
  })
}

test "slack water may be up to 50 m/s, though no reading is" with scenarios {
  with_tool(() => {
    expect readings_drawn(chart("--slack 50")) == [0, 0, 11]
    expect run_command("in periods --slack 50.001").exit_code == 2
  })
}

test "a time with an offset may lack its seconds" with scenarios {
  with_tool(() => {
    rows = """
      time,speed,direction
      2026-03-01T14:30Z,1,60
      2026-03-01T21:30+01:00,1,240
      2026-03-01 23:00-03:30,1,60
      """
    write_file("in", rows)
    svg = chart("--flood 60")
    expect svg.contains(">3 readings over 0.50 days, from 2026-03-01 to 2026-03-02 UTC")
  })
}

test "a time without seconds is still refused if it's repeated or impossible" with scenarios {
  with_tool(() => {
    (taken, message) = each(
      ("15:30+01:00", "two readings have the time 2026-03-01T14:30:00Z"),
      ("15:60Z", "line 3: the time must look like 2026-03-01T14:30:00Z"),
    )
    write_file("in", "time,speed,direction\n2026-03-01T14:30:00Z,1,60\n2026-03-01T{taken},1,240\n")
    expect run_command("in periods --flood 60 -o chart.svg")
      == CommandResult { exit_code: 1, stderr: "tidal: in: {message}\n" }
    expect read_file("chart.svg") is none
  })
}

test "unused columns may share a name, but a needed one that's there twice is named"
    with scenarios {
  with_tool(() => {
    write_file("in", "time,speed,direction\n2026-03-01 00:00,1,60\n2026-03-01 01:00,2,240\n")
    expected = chart()
    rows = [
      "time,speed,flag,direction,flag",
      "2026-03-01 00:00,1,ok,60,ok",
      "2026-03-01 01:00,2,ok,240,ok",
    ]
    write_file("in", rows.join("\n"))
    expect run_command("in periods") == CommandResult { stdout: expected }

    write_file("in", "{rows[0]},speed\n{rows[1]},1.1\n{rows[2]},2.1\n")
    expect run_command("in periods -o chart.svg") == CommandResult {
      exit_code: 1,
      stderr: "tidal: in: the first row names the column \"speed\" more than once\n",
    }

    expect read_file("chart.svg") is none
  })
}

test "each kind of failure has its message and exit code" with scenarios {
  with_tool(() => {
    write_file("bad", "name,hours\nM2,soon\n")
    expect run_command("in bad") == CommandResult {
      exit_code: 1,
      stderr: "tidal: bad: line 2: the period must be a positive number of hours\n",
    }

    expect run_command("x periods")
      == CommandResult { exit_code: 2, stderr: "tidal: \"x\": no such file or folder\n" }
    expect run_command("in periods --flood 150") == CommandResult {
      exit_code: 2,
      stderr: "tidal: --flood points across the tide, which runs toward 065.0° and 245.0°\n",
    }

    for option in ["--flood 361", "--slack -1", "--directions up"] {
      expect run_command("in periods {option}").exit_code == 2
    }

    expect run_command("in periods -o missing/chart.svg").exit_code == 3
    expect run_command("--help").stdout.contains("usage")
  })
}
