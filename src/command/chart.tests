// What the command's chart shows, and where it's written.
import server/scenarios { CommandResult, read_file, run_command, start_command, write_file }
import ../bearing { Bearing }
import ../main { TenthsOfHour, chart, periods, readings, readings_drawn, with_tool }
import ../speeds { ReadingSpeed }

test "each reading is in one dot, in one stream" with scenarios {
  with_tool(() => {
    expect readings_drawn(chart()) == [3, 3, 5]
    expect readings_drawn(chart("--slack 1.8")) == [2, 2, 7]
    expect readings_drawn(chart("--slack 2")) == [0, 0, 11]
  })
}

test "flood, ebb and turbine are marked where the water is going" with scenarios {
  with_tool(() => {
    svg = chart()
    for words in ["Flood 060.0°", "Ebb 250.0°", "10.0° from", "Turbine 065.0°"] {
      expect svg.contains(">{words}<")
    }

    // The compass is centred on (444, 470), so the flood goes up and to the right.
    expect svg.contains("'arrow flood' points='444.0,470.0 702.1,321.0'")
    expect svg.contains("'arrow ebb' points='444.0,470.0 164.0,571.9'")
    expect svg.contains("'axis turbine' points='163.0,601.0 725.0,339.0'")

    swapped = chart("--flood 270")
    for words in ["Flood 250.0°", "Ebb 060.0°", "10.0° from", "Turbine 245.0°"] {
      expect swapped.contains(">{words}<")
    }
  })
}

test "a file that says where water comes from gives the same chart" with scenarios {
  with_tool(() => {
    expected = chart()
    var reversed = "time,speed,direction\n"
    for row in readings.lines()[1..] {
      (rest, some(direction)) = row.cut_last(',') else panic("each row has three cells")
      degrees = direction.to_int() else panic("each direction is whole")
      reversed.add("{rest},{(degrees + 180) % 360}\n")
    }

    write_file("in", reversed)
    expect chart("--directions from") == expected
  })
}

test "the panels give the heading, its energy and each stream's figures" with scenarios {
  with_tool(() => {
    // 0.5125 kW × (10 h × 2³ + 3 h × 1.7³) × cos³ 5° is 48.0 kWh.
    svg = chart()
    for words in [
      "065.0° / 245.0°",
      "On this axis, 48.0 kWh",
      "Flood toward 060.0°",
      "Ebb toward 250.0°",
      "3 readings (27.3%), peak 2.00 m/s",
      "Slack, up to 0.25 m/s",
      "5 readings (45.5%)",
      "10.0° from opposite",
      "The flood is assumed",
    ] {
      expect svg.contains(">{words}")
    }

    expect not chart("--flood 45").contains("assumed")
  })
}

test "a river has no ebb, and a pond has no heading" with scenarios {
  with_tool(() => {
    write_file("in", readings.replace(",250", ",70"))
    expect chart().contains("No ebb was measured") and not chart().contains("opposite")

    write_file("in", "time,speed,direction\n2026-03-01 00:00,0,0\n2026-03-01 01:00,0,0\n")
    expect chart().contains("the water never moves") and not chart().contains("Turbine")
  })
}

test "any readings give a finite chart that shows them all" (flows: List<(ReadingSpeed, Bearing)>)
    with scenarios {
  with_tool(() => {
    var rows = "time,speed,direction\n"
    for hour in 0..flows.size + 14 {
      (speed, toward) = flows.get(hour) else (0.0, bearing.north)
      rows.add("{Moment.epoch() + 1h * hour},{speed},{toward}\n")
    }

    write_file("in", rows)
    svg = chart()
    expect readings_drawn(svg).sum() == flows.size + 14
    expect not svg.lower_ascii().contains("nan") and not svg.lower_ascii().contains("inf")
  })
}

test "the chart describes what was fitted, and names what was dropped" with scenarios {
  with_tool(() => {
    write_file("periods", "{periods}M8,3.1\nsolar,12\n")
    svg = chart()
    expect svg.count("class='ellipse ") == 2  // One is over the cloud, and one is on its card.
    for words in [
      "Rhythms: 1 fitted, 4 dropped",
      "S2 (12.00 h)",
      "turns clockwise",
      "Dropped M2 (12.42 h): too close to S2 (12.00 h). Separating them takes a record of 14.8 days.",
      "Dropped Mf (327.86 h): the record is shorter than one cycle",
      "Dropped M8 (3.10 h): the readings are too far apart to follow it.",
      "Dropped solar (12.00 h): it has the same period as S2.",
    ] {
      expect svg.contains(">{words}")
    }
  })
}

test "if every rhythm is dropped, each is named, and the rest is still drawn" with scenarios {
  with_tool(() => {
    write_file("periods", "name,hours\nMf,327.86\nM8,3.1\n")
    svg = chart()
    expect readings_drawn(svg) == [3, 3, 5]
    for words in [
      "Rhythms: 0 fitted", "Dropped Mf", "Dropped M8", "Flood 060.0°", "Turbine 065.0°",
    ] {
      expect svg.contains(">{words}")
    }
  })
}

test "four hours of readings give no cards, but still give the streams and the heading"
    with scenarios {
  with_tool(() => {
    rows = """
      time,speed,direction
      2026-03-01T00:00:00Z,1.0,350.0
      2026-03-01T01:00:00Z,2.0,350.0
      2026-03-01T02:00:00Z,0.25,90.0
      2026-03-01T03:00:00Z,2.0,190.0
      2026-03-01T04:00:00Z,1.0,190.0
      """
    write_file("in", rows)
    write_file("periods", "name,hours\nM2,12.4206012\nM12,2\n")
    expect run_command("in periods --flood 0 -o chart.svg") == CommandResult {}

    svg = read_file("chart.svg") else panic("the chart was saved")
    expect readings_drawn(svg) == [2, 2, 1] and not svg.contains(">fastest")
    for words in [
      "Dropped M2 (12.42 h): the record is shorter than one cycle",
      "Dropped M12 (2.00 h): the readings are too far apart",
      "Flood toward 350.0°",
      "Ebb toward 190.0°",
      "20.0° from opposite",
      "Turbine 000.0°",
    ] {
      expect svg.contains(">{words}")
    }
  })
}

test "the chart says what it shows, what its bearings mean and what it counts as slack"
    with scenarios {
  with_tool(() => {
    svg = chart("--slack 1.8 --directions {each("toward", "from")}")
    expect svg.contains(">11 readings over 1.00 days, from 2026-03-01 to 2026-03-02 UTC.")
    expect svg.contains("Bearings show where the water is going, clockwise from north.")
    expect svg.contains(">Slack, up to 1.8 m/s<")
  })
}

test "every rhythm has either a card or a note" (tenths: List<TenthsOfHour>) with scenarios {
  with_tool(() => {
    var listed = copy periods
    for i, period in tenths { listed.add("R{i},{F64(period) / 10.0}\n") }
    write_file("periods", listed)
    svg = chart()
    for i in 0..tenths.size {
      expect svg.count(">R{i} (") + svg.count(">Dropped R{i} (") == 1
    }
  })
}

test "a rhythm's name can't add markup" with scenarios {
  with_tool(() => {
    write_file("periods", "name,hours\n<script>,12\n<b>&,12.1\n")
    svg = chart()
    expect svg.contains("Dropped &lt;b&gt;&amp;") and not svg.contains("<script>")
  })
}

test "the chart is saved, but never over an input" with scenarios {
  with_tool(() => {
    expect run_command("in periods -o chart.svg") == CommandResult {}
    expect read_file("chart.svg") == chart()
    for name in ["in", "periods"] {
      expect run_command("in periods -o ./{name}")
        == CommandResult { exit_code: 2, stderr: "tidal: the chart would overwrite {name}\n" }
    }

    expect read_file("in") == readings and read_file("periods") == periods
  })
}

test "a reader that goes away ends the tool with 141" with scenarios {
  with_tool(() => {
    process = start_command("in periods")
    process.close_output()
    expect process.wait_for_exit(1m) == 141
  })
}
