// loaded-both-ways WEEK
//
// Reads a week's roads, yards and orders, and prints the tours that deliver them.
import cli
import io
import ./week { Week }

const program = "loaded-both-ways"

// Combines a week's timber hauls into tours that cut empty driving.
data Options {
  week: cli.FileOrDash,  // a JSON file of roads, yards and orders, or - for standard input
}

Options is cli.Cli { week as "WEEK" }

table Problem | exit_code: u8 {
  bad_input   | 2
  lost_output | 3
}

data Failure { problem: Problem, messages: List<Text> }

fn read_week(file: cli.FileOrDash) -> Week {
  source = io.reader_or_stdin(file.path()).read_all() catch e {
    fail Failure { problem: :bad_input, messages: ["{e}"] }
  }

  Week.read(source) catch e { fail Failure { problem: :bad_input, messages: e.mistakes } }
}

fn run(options: Options) {
  week = read_week(options.week)
  output = "{week.orders.sum(order => order.loads)} loads ordered\n"
  io.with_stdout(add => add(output)) catch e {
    fail Failure { problem: :lost_output, messages: ["the output is incomplete: {e}"] }
  }
}

fn main() -> u8 {
  options = cli.read<Options>(program) catch e { return cli.report(e) }
  run(options) catch failure {
    for message in failure.messages { io.print_error("{program}: {message}") }
    return failure.problem.exit_code
  }

  0
}
