// These tests run the real main on a simulated machine.
import server/scenarios { CommandResult, read_file, run_command, start_command, write_file }

// Two tides, which flood toward 060° at up to 2 m/s, and ebb toward 250° as fast.
const readings = """
  time,speed,direction
  2026-03-01 00:00,0,0
  2026-03-01 02:00,1.7,60
  2026-03-01 03:00,2,60
  2026-03-01 06:00,0.1,150
  2026-03-01 09:00,2,250
  2026-03-01 12:00,0.2,330
  2026-03-01 15:00,2,60
  2026-03-01 18:00,0,0
  2026-03-01 21:00,2,250
  2026-03-01 22:00,1.7,250
  2026-03-02 00:00,0,0
  """

const periods = "name,hours\nS2,12\nM2,12.42\nMf,327.86\n"

fn with_tool(scene: fn()) {
  scenarios.run(main, autostart: false, files: [("in", readings), ("periods", periods)], scene)
}

fn chart(options: Str = "") -> Text {
  result = run_command("in periods {options}")
  expect (result.exit_code, result.stderr) == (0, "")
  result.stdout
}

fn readings_drawn(svg: Str) -> List<Int> {
  ["flood", "ebb", "slack"].map(stream => {
    rest = svg.cut_text("<g class='cloud {stream}'").1 else panic("each stream has a cloud")
    dots = rest.cut_text("</g>").0.split_text("data-readings='").list()
    dots[1..].sum(dot => dot.cut('\'').0.to_int() else panic("each dot has a count"))
  })
}

test "each reading is in one dot, in one stream" with scenarios {
  with_tool(() => {
    expect readings_drawn(chart()) == [3, 3, 5]
    expect readings_drawn(chart("--slack 1.8")) == [2, 2, 7]
    expect readings_drawn(chart("--slack 2")) == [0, 0, 11]
  })
}

test "flood, ebb and turbine are marked where the water is going" with scenarios {
  with_tool(() => {
    svg = chart()
    for words in ["Flood 060.0°", "Ebb 250.0°", "10.0° from", "Turbine 065.0°"] {
      expect svg.contains(">{words}<")
    }

    // The compass is centred on (444, 470), so the flood goes up and to the right.
    expect svg.contains("'arrow flood' points='444.0,470.0 702.1,321.0'")
    expect svg.contains("'arrow ebb' points='444.0,470.0 164.0,571.9'")
    expect svg.contains("'axis turbine' points='163.0,601.0 725.0,339.0'")

    swapped = chart("--flood 270")
    for words in ["Flood 250.0°", "Ebb 060.0°", "10.0° from", "Turbine 245.0°"] {
      expect swapped.contains(">{words}<")
    }
  })
}

test "a file that says where water comes from gives the same chart" with scenarios {
  with_tool(() => {
    expected = chart()
    var reversed = "time,speed,direction\n"
    for row in readings.lines()[1..] {
      (rest, some(direction)) = row.cut_last(',') else panic("each row has three cells")
      degrees = direction.to_int() else panic("each direction is whole")
      reversed.add("{rest},{(degrees + 180) % 360}\n")
    }

    write_file("in", reversed)
    expect chart("--directions from") == expected
  })
}

test "the panels give the heading, its energy and each stream's figures" with scenarios {
  with_tool(() => {
    // 0.5125 kW × (10 h × 2³ + 3 h × 1.7³) × cos³ 5° is 48.0 kWh.
    svg = chart()
    for words in [
      "065.0° / 245.0°",
      "On this axis, 48.0 kWh",
      "Flood toward 060.0°",
      "Ebb toward 250.0°",
      "3 readings (27.3%), peak 2.00 m/s",
      "Slack, up to 0.25 m/s",
      "5 readings (45.5%)",
      "10.0° from opposite",
      "The flood is assumed",
    ] {
      expect svg.contains(">{words}")
    }

    expect not chart("--flood 45").contains("assumed")
  })
}

test "a river has no ebb, and a pond has no heading" with scenarios {
  with_tool(() => {
    write_file("in", readings.replace(",250", ",70"))
    expect chart().contains("No ebb was measured") and not chart().contains("opposite")

    write_file("in", "time,speed,direction\n2026-03-01 00:00,0,0\n2026-03-01 01:00,0,0\n")
    expect chart().contains("the water never moves") and not chart().contains("Turbine")
  })
}

test "any readings give a finite chart that shows them all" (
  flows: List<(record.ReadingSpeed, Bearing)>,
) with scenarios {
  with_tool(() => {
    var rows = "time,speed,direction\n"
    for hour in 0..flows.size + 14 {
      (speed, toward) = flows.get(hour) else (0.0, bearing.north)
      rows.add("{Moment.epoch() + 1h * hour},{speed},{toward}\n")
    }

    write_file("in", rows)
    svg = chart()
    expect readings_drawn(svg).sum() == flows.size + 14
    expect not svg.lower_ascii().contains("nan") and not svg.lower_ascii().contains("inf")
  })
}

test "the chart describes what was fitted, and names what was dropped" with scenarios {
  with_tool(() => {
    write_file("periods", "{periods}M8,3.1\nsolar,12\n")
    svg = chart()
    expect svg.count("class='ellipse ") == 2  // One is over the cloud, and one is on its card.
    for words in [
      "Rhythms: 1 fitted, 4 dropped",
      "S2 (12.00 h)",
      "turns clockwise",
      "Dropped M2 (12.42 h): too close to S2 (12.00 h). Separating them takes a record of 14.8 days.",
      "Dropped Mf (327.86 h): the record is shorter than one cycle",
      "Dropped M8 (3.10 h): the readings are too far apart to follow it.",
      "Dropped solar (12.00 h): it has the same period as S2.",
    ] {
      expect svg.contains(">{words}")
    }
  })
}

test "if every rhythm is dropped, each is named, and the rest is still drawn" with scenarios {
  with_tool(() => {
    write_file("periods", "name,hours\nMf,327.86\nM8,3.1\n")
    svg = chart()
    expect readings_drawn(svg) == [3, 3, 5]
    for words in [
      "Rhythms: 0 fitted", "Dropped Mf", "Dropped M8", "Flood 060.0°", "Turbine 065.0°",
    ] {
      expect svg.contains(">{words}")
    }
  })
}

test "the chart says what it shows, what its bearings mean and what it counts as slack"
    with scenarios {
  with_tool(() => {
    svg = chart("--slack 1.8 --directions {each("toward", "from")}")
    expect svg.contains(">11 readings over 1.00 days, from 2026-03-01 to 2026-03-02 UTC.")
    expect svg.contains("Bearings show where the water is going, clockwise from north.")
    expect svg.contains(">Slack, up to 1.8 m/s<")
  })
}

type TenthsOfHour = Int where 1 <= it <= 300

test "every rhythm has either a card or a note" (tenths: List<TenthsOfHour>) with scenarios {
  with_tool(() => {
    var listed = copy periods
    for i, period in tenths { listed.add("R{i},{F64(period) / 10.0}\n") }
    write_file("periods", listed)
    svg = chart()
    for i in 0..tenths.size {
      expect svg.count(">R{i} (") + svg.count(">Dropped R{i} (") == 1
    }
  })
}

test "a rhythm's name can't add markup" with scenarios {
  with_tool(() => {
    write_file("periods", "name,hours\n<script>,12\n<b>&,12.1\n")
    svg = chart()
    expect svg.contains("Dropped &lt;b&gt;&amp;") and not svg.contains("<script>")
  })
}

test "the chart is saved, but never over an input" with scenarios {
  with_tool(() => {
    expect run_command("in periods -o chart.svg") == CommandResult {}
    expect read_file("chart.svg") == chart()
    for name in ["in", "periods"] {
      expect run_command("in periods -o ./{name}")
        == CommandResult { exit_code: 2, stderr: "tidal: the chart would overwrite {name}\n" }
    }

    expect read_file("in") == readings and read_file("periods") == periods
  })
}

test "a bad reading stops the run, and leaves an earlier chart alone" with scenarios {
  with_tool(() => {
    write_file("chart.svg", "earlier")
    write_file("in", "{readings}\n2026-03-02 01:00,50.001,60\n")
    expect run_command("in periods -o chart.svg") == CommandResult {
      exit_code: 1,
      stderr: "tidal: in: line 13: the speed must be from 0 to 9 metres a second\n",
    }

    expect read_file("chart.svg") == "earlier"
  })
}

test "a reading of 9 m/s is allowed, and the first that's faster stops the run" with scenarios {
  with_tool(() => {
    fastest = "{readings}\n2026-03-02 01:00,9,60\n"
    write_file("in", fastest)
    expect chart().contains("peak 9.00 m/s")

    spike = each("9.01", "9.99", "32.767")
    write_file("in", "{fastest}2026-03-02 02:00,{spike},0\n2026-03-02 03:00,32.767,0\n")
    expect run_command("in periods -o chart.svg") == CommandResult {
      exit_code: 1,
      stderr: "tidal: in: line 14: the speed must be from 0 to 9 metres a second\n",
    }

    expect read_file("chart.svg") is none
  })
}

test "slack water may be up to 50 m/s, though no reading is" with scenarios {
  with_tool(() => {
    expect readings_drawn(chart("--slack 50")) == [0, 0, 11]
    expect run_command("in periods --slack 50.001").exit_code == 2
  })
}

test "a time with an offset may lack its seconds" with scenarios {
  with_tool(() => {
    rows = """
      time,speed,direction
      2026-03-01T14:30Z,1,60
      2026-03-01T21:30+01:00,1,240
      2026-03-01 23:00-03:30,1,60
      """
    write_file("in", rows)
    svg = chart("--flood 60")
    expect svg.contains(">3 readings over 0.50 days, from 2026-03-01 to 2026-03-02 UTC")
  })
}

test "a time without seconds is still refused if it's repeated or impossible" with scenarios {
  with_tool(() => {
    (taken, message) = each(
      ("15:30+01:00", "two readings have the time 2026-03-01T14:30:00Z"),
      ("15:60Z", "line 3: the time must look like 2026-03-01T14:30:00Z"),
    )
    write_file("in", "time,speed,direction\n2026-03-01T14:30:00Z,1,60\n2026-03-01T{taken},1,240\n")
    expect run_command("in periods --flood 60 -o chart.svg")
      == CommandResult { exit_code: 1, stderr: "tidal: in: {message}\n" }
    expect read_file("chart.svg") is none
  })
}

test "unused columns may share a name, but a needed one that's there twice is named"
    with scenarios {
  with_tool(() => {
    write_file("in", "time,speed,direction\n2026-03-01 00:00,1,60\n2026-03-01 01:00,2,240\n")
    expected = chart()
    rows = [
      "time,speed,flag,direction,flag",
      "2026-03-01 00:00,1,ok,60,ok",
      "2026-03-01 01:00,2,ok,240,ok",
    ]
    write_file("in", rows.join("\n"))
    expect run_command("in periods") == CommandResult { stdout: expected }

    write_file("in", "{rows[0]},speed\n{rows[1]},1.1\n{rows[2]},2.1\n")
    expect run_command("in periods -o chart.svg") == CommandResult {
      exit_code: 1,
      stderr: "tidal: in: the first row names the column \"speed\" more than once\n",
    }

    expect read_file("chart.svg") is none
  })
}

test "each kind of failure has its message and exit code" with scenarios {
  with_tool(() => {
    write_file("bad", "name,hours\nM2,soon\n")
    expect run_command("in bad") == CommandResult {
      exit_code: 1,
      stderr: "tidal: bad: line 2: the period must be a positive number of hours\n",
    }

    expect run_command("x periods")
      == CommandResult { exit_code: 2, stderr: "tidal: \"x\": no such file or folder\n" }
    expect run_command("in periods --flood 150") == CommandResult {
      exit_code: 2,
      stderr: "tidal: --flood points across the tide, which runs toward 065.0° and 245.0°\n",
    }

    for option in ["--flood 361", "--slack -1", "--directions up"] {
      expect run_command("in periods {option}").exit_code == 2
    }

    expect run_command("in periods -o missing/chart.svg").exit_code == 3
    expect run_command("--help").stdout.contains("usage")
  })
}

test "a reader that goes away ends the tool with 141" with scenarios {
  with_tool(() => {
    process = start_command("in periods")
    process.close_output()
    expect process.wait_for_exit(1m) == 141
  })
}

const curve_rows = "speed,kw\n1,0\n2,100\n"
const for_2027 = "--turbine curve --year 2027"

// The readings become those of a river that runs toward 200° at 1.5 m/s.
fn with_river(days: Int, scene: fn()) {
  var rows = "time,speed,direction\n"
  for i in 0..=6 * days { rows.add("{Moment.epoch() + 4h * i},1.5,200\n") }
  with_tool(() => {
    write_file("in", rows)
    write_file("periods", "name,hours\nM2,12.4206012\n")
    write_file("curve", curve_rows)
    scene()
  })
}

test "a turbine and a year put the yield on the chart, whatever is slack" with scenarios {
  with_river(28, () => {
    svg = chart("{for_2027} --slack 2")
    expect svg.contains(">Turbine 020.0°<") and svg.contains("438.0 MWh")
  })
}

test "a turbine and a year from 1900 to 2200 each need the other, and a report needs them"
    with scenarios {
  with_river(28, () => {
    for (options, words) in [
      ("--turbine curve", "each need the other"),
      ("--year 2027", "each need the other"),
      ("--report", "--report needs --turbine"),
      ("--turbine curve --year 1899", "1900"),
      ("--turbine curve --year 2201", "2200"),
    ] {
      result = run_command("in periods {options}")
      expect (result.exit_code, result.stdout) == (2, "") and result.stderr.contains(words)
    }
  })
}

test "the power curve is treated like the other inputs" with scenarios {
  with_river(28, () => {
    expect run_command("in periods {for_2027} -o ./curve")
      == CommandResult { exit_code: 2, stderr: "tidal: the chart would overwrite curve\n" }
    expect read_file("curve") == curve_rows
    expect run_command("in periods --turbine x --year 2027")
      == CommandResult { exit_code: 2, stderr: "tidal: \"x\": no such file or folder\n" }

    write_file("curve", "speed,kw\n0.7,4\n2,100\n2,90\n")
    expect run_command("in periods {for_2027}") == CommandResult {
      exit_code: 1,
      stderr: "tidal: curve: line 4: the speed must be above that of the row before\n",
    }
  })
}

test "a refused yield prints nothing, and leaves an earlier chart alone" with scenarios {
  with_river(14, () => {
    write_file("chart.svg", "earlier")
    expect run_command("in periods {for_2027} -o chart.svg {each("", "--report")}")
      == CommandResult {
        exit_code: 1,
        stderr: "tidal: the record is 14.00 days long, and a yield needs 15 days\n",
      }

    expect read_file("chart.svg") == "earlier"
  })
}

test "a meter that only reads zero gets a chart, but no yield" with scenarios {
  with_river(28, () => {
    write_file("in", (read_file("in") else panic("the river was written")).replace(",1.5,", ",0,"))
    expect chart().contains("the water never moves")
    expect run_command("in periods {for_2027}") == CommandResult {
      exit_code: 1,
      stderr: "tidal: the meter read zero for 6 hours or more from 1970-01-01T00:00:00Z, "
        + "so it may have stopped\n",
    }
  })
}

const river_report = """
  heading: 020.0
  yield: 438.0 MWh
  capacity factor: 50.0%
  generating: 100.0%
  longest lull: 0 minutes
  fit explains: 100.0%
  dropped: none
  2027-01: 37.2 MWh
  2027-02: 33.6 MWh
  2027-03: 37.2 MWh
  2027-04: 36.0 MWh
  2027-05: 37.2 MWh
  2027-06: 36.0 MWh
  2027-07: 37.2 MWh
  2027-08: 37.2 MWh
  2027-09: 36.0 MWh
  2027-10: 37.2 MWh
  2027-11: 36.0 MWh
  2027-12: 37.2 MWh

  """

test "the report is printed instead of the chart, which -o still saves" with scenarios {
  set_time_limit(120s)
  with_river(28, () => {
    for options in ["--report", "--report -o chart.svg"] {
      expect run_command("in periods {for_2027} {options}")
        == CommandResult { stdout: river_report }
    }

    expect read_file("chart.svg") == chart(for_2027)
  })
}

test "there's no report if the chart can't be saved" with scenarios {
  with_river(28, () => {
    result = run_command("in periods {for_2027} --report -o missing/chart.svg")
    expect (result.exit_code, result.stdout) == (3, "")
  })
}

test "dropped rhythms are reported in order on one line, before the warning" with scenarios {
  with_river(27, () => {
    write_file("periods", "name,hours\nSa,8766\nM2,12.42\n\"M8\nyield: 9\",3.1\nN2,12.66\n")
    expect run_command("in periods {for_2027} --report").stdout.lines()[6..9] == [
      "dropped: Sa, M8�yield: 9, N2",
      "warning: the record is under 28 days, so this yield is rough",
      "2027-01: 37.2 MWh",
    ]
  })
}

test "a kept rhythm is fitted wherever it's listed, and naming it twice is like naming it once"
    with scenarios {
  with_tool(() => {
    svg = chart("--keep M2")
    expect svg.contains(">M2 (12.42 h)<") and svg.contains(">Dropped S2 (12.00 h): too close to M2")
    expect chart("--keep M2 --keep M2") == svg
    expect chart("--keep S2") == chart()
  })
}

test "a kept name has to match a listed one exactly" with scenarios {
  with_tool(() => {
    name = each("m2", "M", "M22", "M2,S2", "")
    expect run_command("in periods --keep M2 --keep={name}") == CommandResult {
      exit_code: 2,
      stderr: "tidal: --keep names \"{name}\", which isn't listed in periods\n",
    }
  })
}

const cannot_keep_mf =
  "can't keep Mf: the record is shorter than one cycle, so it looks like the steady flow"

const cannot_keep_m8 = "can't keep M8: the readings are too far apart to follow it"

const cannot_keep_m2 =
  "can't keep M2: too close to S2 (12.00 h). Separating them takes a record of 14.8 days"

test "a kept rhythm that can't be fitted stops the run, and leaves an earlier chart alone"
    with scenarios {
  with_tool(() => {
    (options, message) = each(
      ("--keep Mf", cannot_keep_mf),
      ("--keep M2 --keep M8", cannot_keep_m8),
      ("--keep S2 --keep M2", cannot_keep_m2),
      ("--keep M2 --keep S2", cannot_keep_m2),
      ("--keep M8 --keep Mf --keep M8", "{cannot_keep_mf}; {cannot_keep_m8}"),
    )
    write_file("periods", "{periods}M8,3.1\n")
    write_file("chart.svg", "earlier")
    expect run_command("in periods {options} {each("", "-o chart.svg")}")
      == CommandResult { exit_code: 1, stderr: "tidal: {message}\n" }
    expect read_file("chart.svg") == "earlier"
  })
}

test "a kept rhythm that only a stray reading makes room for is too patchy" with scenarios {
  with_tool(() => {
    write_file("in", "{readings}\n2026-06-01 00:00,1,60\n")
    expect run_command("in periods --keep Mf") == CommandResult {
      exit_code: 1,
      stderr: "tidal: can't keep Mf: the readings are too few or too patchy to tell it from the "
        + "rest of the fit\n",
    }
  })
}

test "a kept rhythm is mistaken only for another that's kept" with scenarios {
  with_tool(() => {
    var rows = "time,speed,direction\n"
    for i in 0..=90 { rows.add("{Moment.epoch() + 8h * i},1.5,200\n") }
    write_file("in", rows)
    write_file("periods", "name,hours\nS2,12\nK1,23.93\n")
    expect chart("--keep K1").contains(">K1 (23.93 h)<")
    expect run_command("in periods --keep K1 --keep S2") == CommandResult {
      exit_code: 1,
      stderr: "tidal: can't keep S2: the readings are too far apart to follow it; "
        + "can't keep K1: at the times of the readings, it can't be told from S2\n",
    }
  })
}

test "a rhythm that can't be kept comes after other mistakes, and before a refused yield"
    with scenarios {
  with_tool(() => {
    (options, exit_code, words) = each(
      ("--turbine bad --keep x --flood 150", 1, "bad: line 2"),
      ("--turbine curve --keep x --flood 150", 2, "isn't listed"),
      ("--turbine curve --flood 150", 2, "across the tide"),
      ("--turbine curve", 1, cannot_keep_mf),
    )
    write_file("curve", curve_rows)
    write_file("bad", "speed,kw\n1,lots\n")
    result = run_command("in periods --keep Mf --year 2027 --report {options}")
    expect (Int(result.exit_code), result.stdout) == (exit_code, "")
    expect result.stderr.contains(words)
  })
}

test "each kept rhythm has a card, or else there's no chart" (drawn: List<(TenthsOfHour, Bool)>)
    with scenarios {
  with_tool(() => {
    var listed = copy periods, keep = List<Text>()
    for i, (period, is_kept) in drawn {
      listed.add("R{i},{F64(period) / 10.0}\n")
      if is_kept { keep.push("R{i}") }
    }

    write_file("periods", listed)
    result = run_command("in periods " + keep.map(name => "--keep {name}").join(" "))
    if result.exit_code == 0 {
      for name in keep { expect result.stdout.contains(">{name} (") }
    } else {
      expect (result.exit_code, result.stdout) == (1, "")
      expect keep.any(name => result.stderr.starts_with("tidal: can't keep {name}: "))
    }
  })
}
