// The command line, and all the reading and writing of files.
import cli
import io
import system
import ./bearing { Bearing }
import ./calendar { Year }
import ./chart/page
import ./forecast { Plan }
import ./periods_file
import ./power_curve
import ./readings_file { Convention }
import ./report
import ./sheet
import ./speeds { Speed }
import ./streams { AcrossTheTide }
import ./survey { CannotKeep, NotListed, Settings, Survey }
import ./trust { Refusal }
import ./wording

// Draws a current meter's tidal ellipses, and the best heading for a fixed turbine, as SVG.
data Options {
  readings: cli.File,  // CSV with the columns time, speed (m/s) and direction (degrees)
  periods: cli.File,  // CSV with the columns name and hours, most important first
  out: cli.File?,  // save the chart here instead of printing it
  keep: List<Text>,  // fit this rhythm wherever it stands in the list, or else stop
  flood: Bearing?,  // roughly where the flood goes (otherwise it's the eastward stream)
  slack: Speed = 0.25,  // water is slack up to this many m/s
  directions: Convention = :toward,  // whether the file says where water goes or comes from
  turbine: cli.File?,  // predict the yield of this power curve: CSV with the columns speed and kw
  year: Year?,  // the calendar year to predict
  report: Bool,  // print the year's figures instead of the chart, which -o still saves
}
  where (turbine is none) == (year is none), "--turbine and --year each need the other",
    turbine is not none or not report, "--report needs --turbine"

Options is cli.Cli {
  readings as "READINGS",
  periods as "PERIODS",
  out as "-o --out FILE",
  keep as "--keep NAME",
  flood as "--flood DEGREES",
  slack as "--slack SPEED",
  directions as "--directions",
  turbine as "--turbine FILE",
  year as "--year YEAR"
}

// Each holds the message for the user.
type Failure = bad_data(Text) | bad_arguments(Text) | lost_output(Text)

// The chart is never saved over an input, and nothing else is written to a file.
claim before io.save_or_print(out, _) {
  if out is some(chart) {
    any cli.read<Options>(_, _, _, _, _) returned options {
      io.is_same_file(options.readings.path(), chart) returned false
        and io.is_same_file(options.periods.path(), chart) returned false
        and if options.turbine is some(curve) {
          io.is_same_file(curve.path(), chart) returned false
        }
    }
  }
}

claim never uses files except [io.read_text, io.is_same_file, io.save_or_print]

fn read_input(file: cli.File, out: cli.File?) -> Text {
  text = io.read_text(file.path()) catch e { fail Failure.bad_arguments("{e}") }
  chart = out else return text
  is_same = io.is_same_file(file.path(), chart.path()) catch e { fail Failure.bad_arguments("{e}") }
  if is_same {
    fail Failure.bad_arguments("the chart would overwrite {file.text()}")
  }

  text
}

fn read_plan(options: Options) -> Plan? {
  file = try options.turbine
  curve = power_curve.parse(read_input(file, options.out)) catch sheet.Invalid(e) {
    fail Failure.bad_data("{file.text()}: {e.message}")
  }

  Plan { curve, year: try options.year }
}

fn write(what: Str, text: Str, out: cli.File?) {
  io.save_or_print(out?.path(), add => add(text)) catch e {
    fail Failure.lost_output("couldn't write the {what}: {e}")
  }
}

fn run(options: Options) {
  measured = readings_file.parse(
    read_input(options.readings, options.out),
    options.directions,
  ) catch sheet.Invalid(e) {
    fail Failure.bad_data("{options.readings.text()}: {e.message}")
  }

  listed = periods_file.parse(read_input(options.periods, options.out)) catch sheet.Invalid(e) {
    fail Failure.bad_data("{options.periods.text()}: {e.message}")
  }

  settings = Settings {
    rough_flood: options.flood,
    slack_speed: options.slack,
    plan: read_plan(options),
    keep: options.keep,
  }

  site = Survey(measured, listed, settings) catch failure {
    match failure {
      NotListed(e) => fail Failure.bad_arguments(
        "--keep names \"{e.name}\", which isn't listed in {options.periods.text()}"
      )
      AcrossTheTide(e) => fail Failure.bad_arguments(
        "--flood points across the tide, which runs toward {e.axis} and {e.axis.opposite()}"
      )
      CannotKeep(e) => fail Failure.bad_data(
        e.lost.map(drop => "can't keep {drop.rhythm.name}: {wording.explain(drop)}").join("; ")
      )
      Refusal(refusal) => fail Failure.bad_data(refusal.message())
    }
  }

  if options.out is not none or not options.report { write("chart", page.draw(site), options.out) }

  if options.report and site.forecast is some(made) {
    write("report", report.write(made, site.fit.dropped), none)
  }
}

fn report_failure(exit_code: u8, message: Str) -> u8 {
  io.report(exit_code, "tidal: {system.unquoted_line(message)}")
}

fn main() -> u8 {
  options = cli.read<Options>("tidal") catch e { return cli.report(e) }
  run(options) catch failure {
    return match failure {
      :bad_data(message) => report_failure(1, message)
      :bad_arguments(message) => report_failure(2, message)
      :lost_output(message) => report_failure(3, message)
    }
  }

  0
}
