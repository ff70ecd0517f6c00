// Runs the real main on a simulated machine, for the tests in command/.
import server/scenarios { run_command, write_file }

// Two tides, which flood toward 060° at up to 2 m/s, and ebb toward 250° as fast.
pub const readings = """
  time,speed,direction
  2026-03-01 00:00,0,0
  2026-03-01 02:00,1.7,60
  2026-03-01 03:00,2,60
  2026-03-01 06:00,0.1,150
  2026-03-01 09:00,2,250
  2026-03-01 12:00,0.2,330
  2026-03-01 15:00,2,60
  2026-03-01 18:00,0,0
  2026-03-01 21:00,2,250
  2026-03-01 22:00,1.7,250
  2026-03-02 00:00,0,0
  """

pub const periods = "name,hours\nS2,12\nM2,12.42\nMf,327.86\n"

pub const curve_rows = "speed,kw\n1,0\n2,100\n"

pub fn with_tool(scene: fn()) {
  scenarios.run(main, autostart: false, files: [("in", readings), ("periods", periods)], scene)
}

// The readings become those of a river that runs toward 200° at 1.5 m/s.
pub fn with_river(days: Int, scene: fn()) {
  var rows = "time,speed,direction\n"
  for i in 0..=6 * days { rows.add("{Moment.epoch() + 4h * i},1.5,200\n") }
  with_tool(() => {
    write_file("in", rows)
    write_file("periods", "name,hours\nM2,12.4206012\n")
    write_file("curve", curve_rows)
    scene()
  })
}

pub fn chart(options: Str = "") -> Text {
  result = run_command("in periods {options}")
  expect (result.exit_code, result.stderr) == (0, "")
  result.stdout
}

pub fn readings_drawn(svg: Str) -> List<Int> {
  ["flood", "ebb", "slack"].map(stream => {
    rest = svg.cut_text("<g class='cloud {stream}'").1 else panic("each stream has a cloud")
    dots = rest.cut_text("</g>").0.split_text("data-readings='").list()
    dots[1..].sum(dot => dot.cut('\'').0.to_int() else panic("each dot has a count"))
  })
}

pub type TenthsOfHour = Int where 1 <= it <= 300
