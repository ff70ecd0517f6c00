// The command with --keep.
import server/scenarios { CommandResult, read_file, run_command, write_file }
import ../main { TenthsOfHour, chart, curve_rows, periods, readings, with_tool }

test "a kept rhythm is fitted wherever it's listed, and naming it twice is like naming it once"
    with scenarios {
  with_tool(() => {
    svg = chart("--keep M2")
    expect svg.contains(">M2 (12.42 h)<") and svg.contains(">Dropped S2 (12.00 h): too close to M2")
    expect chart("--keep M2 --keep M2") == svg
    expect chart("--keep S2") == chart()
  })
}

test "a kept name has to match a listed one exactly" with scenarios {
  with_tool(() => {
    name = each("m2", "M", "M22", "M2,S2", "")
    expect run_command("in periods --keep M2 --keep={name}") == CommandResult {
      exit_code: 2,
      stderr: "tidal: --keep names \"{name}\", which isn't listed in periods\n",
    }
  })
}

const cannot_keep_mf =
  "can't keep Mf: the record is shorter than one cycle, so it looks like the steady flow"

const cannot_keep_m8 = "can't keep M8: the readings are too far apart to follow it"

const cannot_keep_m2 =
  "can't keep M2: too close to S2 (12.00 h). Separating them takes a record of 14.8 days"

test "a kept rhythm that can't be fitted stops the run, and leaves an earlier chart alone"
    with scenarios {
  with_tool(() => {
    (options, message) = each(
      ("--keep Mf", cannot_keep_mf),
      ("--keep M2 --keep M8", cannot_keep_m8),
      ("--keep S2 --keep M2", cannot_keep_m2),
      ("--keep M2 --keep S2", cannot_keep_m2),
      ("--keep M8 --keep Mf --keep M8", "{cannot_keep_mf}; {cannot_keep_m8}"),
    )
    write_file("periods", "{periods}M8,3.1\n")
    write_file("chart.svg", "earlier")
    expect run_command("in periods {options} {each("", "-o chart.svg")}")
      == CommandResult { exit_code: 1, stderr: "tidal: {message}\n" }
    expect read_file("chart.svg") == "earlier"
  })
}

test "a kept rhythm that only a stray reading makes room for is too patchy" with scenarios {
  with_tool(() => {
    write_file("in", "{readings}\n2026-06-01 00:00,1,60\n")
    expect run_command("in periods --keep Mf") == CommandResult {
      exit_code: 1,
      stderr: "tidal: can't keep Mf: the readings are too few or too patchy to tell it from the "
        + "rest of the fit\n",
    }
  })
}

test "a kept rhythm is mistaken only for another that's kept" with scenarios {
  with_tool(() => {
    var rows = "time,speed,direction\n"
    for i in 0..=90 { rows.add("{Moment.epoch() + 8h * i},1.5,200\n") }
    write_file("in", rows)
    write_file("periods", "name,hours\nS2,12\nK1,23.93\n")
    expect chart("--keep K1").contains(">K1 (23.93 h)<")
    expect run_command("in periods --keep K1 --keep S2") == CommandResult {
      exit_code: 1,
      stderr: "tidal: can't keep S2: the readings are too far apart to follow it; "
        + "can't keep K1: at the times of the readings, it can't be told from S2\n",
    }
  })
}

test "a rhythm that can't be kept comes after other mistakes, and before a refused yield"
    with scenarios {
  with_tool(() => {
    (options, exit_code, words) = each(
      ("--turbine bad --keep x --flood 150", 1, "bad: line 2"),
      ("--turbine curve --keep x --flood 150", 2, "isn't listed"),
      ("--turbine curve --flood 150", 2, "across the tide"),
      ("--turbine curve", 1, cannot_keep_mf),
    )
    write_file("curve", curve_rows)
    write_file("bad", "speed,kw\n1,lots\n")
    result = run_command("in periods --keep Mf --year 2027 --report {options}")
    expect (Int(result.exit_code), result.stdout) == (exit_code, "")
    expect result.stderr.contains(words)
  })
}

test "each kept rhythm has a card, or else there's no chart" (drawn: List<(TenthsOfHour, Bool)>)
    with scenarios {
  with_tool(() => {
    var listed = copy periods, keep = List<Text>()
    for i, (period, is_kept) in drawn {
      listed.add("R{i},{F64(period) / 10.0}\n")
      if is_kept { keep.push("R{i}") }
    }

    write_file("periods", listed)
    result = run_command("in periods " + keep.map(name => "--keep {name}").join(" "))
    if result.exit_code == 0 {
      for name in keep { expect result.stdout.contains(">{name} (") }
    } else {
      expect (result.exit_code, result.stdout) == (1, "")
      expect keep.any(name => result.stderr.starts_with("tidal: can't keep {name}: "))
    }
  })
}
