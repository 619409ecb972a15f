// finish-times [--json] [--schedule] [--rescue NAME] [PLAN]
import cli
import io
import system
import ./forecast
import ./json_report
import ./plan
import ./rescue
import ./text_report

// Predicts when bulk text campaigns will finish. PLAN is a JSON file, or standard input by default.
data Options {
  file: cli.FileOrDash?,
  json: Bool,      // print JSON
  schedule: Bool,  // also list each period of sending
  rescue: Text?,   // also say what would get this campaign on time
}

Options is cli.Cli { file as "PLAN", rescue as "--rescue NAME" }

fn report_error(exit_code: u8, message: Str) -> u8 {
  io.report(exit_code, "finish-times: {system.unquoted_line(message)}")
}

fn main() -> u8 {
  options = cli.read<Options>("finish-times") catch e { return cli.report(e) }
  source = io.reader_or_stdin(options.file?.path()).read_all() catch e {
    return report_error(2, "{e}")
  }

  given = plan.read(source) catch e { return report_error(1, "{e.path}: {e.reason}") }
  var chosen: Size? = none
  if options.rescue is some(name) {
    chosen = rescue.choose(given, name) catch e {
      return report_error(2, "--rescue: \"{name}\" {e.reason}")
    }
  }

  predicted = forecast.predict(given)
  found = chosen.map(owner => rescue.find(given, predicted, owner))
  report = if options.json {
    json_report.write(given, predicted, options.schedule, found)
  } else {
    text_report.write(given, predicted, options.schedule, found)
  }

  io.with_stdout(add => add(report)) catch e {
    return report_error(3, "the output is incomplete: {e.text()}")
  }

  0
}
