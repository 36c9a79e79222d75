// readiness FAMILY MARKETS [--market CODE]... [--json]
import cli
import io
import json
import system
import ./family_json { read_family }
import ./market { DuplicateCategory }
import ./market_json { read_markets }
import ./readiness
import ./report_json
import ./report_text

// Judges a family of product variants in each market. Exits with 1 if any variant is blocked.
data Options {
  family: cli.File,   // the variants and their shared details, as JSON
  markets: cli.File,  // each market's category tree, as JSON
  codes: List<Text>,  // report on just this market, which decides the exit code
  json: Bool,         // print the report as JSON
}

Options is cli.Cli {
  family as "FAMILY", markets as "MARKETS", codes as "--market CODE"
}

// Prints the message on standard error, with any control characters escaped, and returns the code.
fn report_error(exit_code: u8, message: Str) -> u8 {
  io.report(exit_code, "readiness: {system.unquoted_line(message)}")
}

// A json.Error's own text is meant for logs, and hides the names that the seller needs to see.
fn explain(mistake: json.Error) -> Text {
  if mistake.path.is_empty() { "{mistake}" } else { "{mistake.path}: {mistake.reason}" }
}

fn main() -> u8 {
  options = cli.read<Options>("readiness") catch e { return cli.report(e) }
  family = read_family(io.read(options.family.path())) catch e {
    reason = match e {
      json.Error(mistake) => explain(mistake)
      io.Error(failure) => "{failure}"
    }

    return report_error(2, "can't read the family: {reason}")
  }

  markets = read_markets(io.read(options.markets.path())) catch e {
    reason = match e {
      json.Error(mistake) => explain(mistake)
      io.Error(failure) => "{failure}"
      DuplicateCategory(duplicate) => "{duplicate}"
    }

    return report_error(2, "can't read the markets: {reason}")
  }

  report = readiness.assess_in(family, markets, options.codes) catch e {
    codes = e.codes.map(code => json.quote(code)).join(" or ")
    return report_error(2, "no market has the code {codes}")
  }

  output = if options.json { report_json.render(report) } else { report_text.render(report) }
  io.with_stdout(printer => printer(output)) catch e {
    return report_error(3, "the output is incomplete: {e}")
  }

  is_blocked =
    report.judgments.any(judgment => judgment.verdicts.any(verdict => verdict.status() == :blocked))
  if is_blocked { 1 } else { 0 }
}
