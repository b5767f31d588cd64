// ferryplan FILE [--whole] [--leg N --at TIME --level LEVEL]
//
// Reads a day file, and prints its bridge card or names the first leg that can't be sailed.
import cli
import io
import system
import ./card
import ./day_file
import ./gauge { Precision }
import ./line { Mistake }
import ./margin
import ./optimizer
import ./refusal
import ./replan

const exit_no_plan: u8 = 1
const exit_bad_input: u8 = 2
const exit_output_lost: u8 = 3

// Finds the speeds and charging stops that keep a battery ferry on its timetable at the least
// energy cost, and prints a bridge card.
data Options {
  file: cli.FileOrDash,  // the day file, or - for standard input
  leg: Text?,            // plan again from the quay that this leg leaves from
  at: Text?,             // when the ferry reached that quay, such as 06:31
  level: Text?,          // the battery's level then, such as 36%
  whole: Bool,           // show the card's battery levels in whole percents
}

Options is cli.Cli {
  file as "FILE", leg as "--leg N", at as "--at TIME", level as "--level LEVEL"
}

// Prints the message on standard error, with any control characters escaped, and returns the code.
fn report(exit_code: u8, message: Str) -> u8 {
  io.report(exit_code, "ferryplan: {system.unquoted_line(message)}")
}

fn report_mistake(mistake: Mistake) -> u8 {
  place = if mistake.line is some(number) { "line {number}: " } else { "" }
  report(exit_bad_input, "{place}{mistake.message}")
}

fn main() -> u8 {
  options = cli.read<Options>("ferryplan") catch e { return cli.report(e) }
  position = replan.read_position(options.leg, options.at, options.level) catch mistake {
    return report_mistake(mistake)
  }

  input = (io.reader_or_stdin(options.file.path()).read_all()) catch e {
    return report(exit_bad_input, "{e}")
  }

  text = input.utf8() else return report(exit_bad_input, "the day file has to be saved as UTF-8")
  whole_day = day_file.parse(text) catch mistake { return report_mistake(mistake) }
  day = if position is some(reached) {
    replan.rest_of(whole_day, reached) catch mistake { return report_mistake(mistake) }
  } else {
    whole_day
  }

  limits = margin.limits_of(day) catch obstacle {
    io.print_error(refusal.explain(day, obstacle))
    return exit_no_plan
  }

  plan = optimizer.cheapest_plan(day, limits)
  precision: Precision = if options.whole { :whole } else { :tenths }
  io.write_stdout(card.render(day, limits, plan, precision)) catch e {
    return report(exit_output_lost, "the card is incomplete: {e}")
  }

  0
}
