// loaded-both-ways [--circuits] WEEK
//
// Reads a week's roads, yards and orders, and prints the tours that deliver them.
import cli
import glue
import io
import ./circuits
import ./fleet/dispatch
import ./plan
import ./planner
import ./report
import ./road_times
import ./trips { has_undeliverable_order }
import ./week { Week, has_no_repeats }

const program = "loaded-both-ways"

// Combines a week's timber hauls into tours that cut empty driving.
data Options {
  week: cli.FileOrDash,  // a JSON file of roads, yards and orders, or - for standard input
  circuits: Bool,        // list the circuits that the plan is chosen from, in place of the plan
}

Options is cli.Cli { week as "WEEK" }

table Problem   | exit_code: u8 {
  undeliverable | 1
  no_plan       | 1
  bad_input     | 2
  lost_output   | 3
  old_module    | 4
}

data Failure { problem: Problem, messages: List<Text> }

fn read_week(file: cli.FileOrDash) -> Week {
  source = io.reader_or_stdin(file.path()).read_all() catch e {
    fail Failure { problem: :bad_input, messages: ["{e}"] }
  }

  Week.read(source) catch e { fail Failure { problem: :bad_input, messages: e.mistakes } }
}

fn output_for(take week: Week, lists_circuits: Bool = false) -> Text {
  proved require has_no_repeats(week)

  // It's this week that's planned, and the text is the report on that plan.
  claim before planner.with_road_times(planned) { identical(planned, old week) }
  claim if succeeds and not lists_circuits {
    any planner.compare(region) returned comparison {
      identical(region.week, old week) and any report.plan_text(reported) returned text {
        identical(reported, comparison) and result == text
      }
    }
  }

  // The orders get the blame exactly when one of them can't be delivered.
  claim (fails Failure(failure) and failure.problem == :undeliverable)
    == any planner.with_road_times(_) returned region { has_undeliverable_order(region) }

  // A refusal passes on a message for each order at fault.
  claim every trips.best_trips(_) failed refusal {
    fails Failure(failure)
      and failure.problem == :undeliverable
      and failure.messages == refusal.faults.map(fault => fault.message())
  }

  claim every dispatch.fit(_, _) failed refusal {
    fails Failure(failure)
      and failure.problem == :no_plan
      and failure.messages == [refusal.message()]
  }

  {
    region = planner.with_road_times(week)
    if lists_circuits {
      report.circuits_text(region.week.orders, circuits.list(region, trips.best_trips(region)))
    } else {
      report.plan_text(planner.compare(region))
    }
  } catch e {
    fail match e {
      trips.Undeliverable(refusal) => Failure {
        problem: :undeliverable,
        messages: refusal.faults.map(fault => fault.message()),
      }
      dispatch.NoPlan(refusal) => Failure { problem: :no_plan, messages: [refusal.message()] }
      glue.LibraryError(cause) => old_module_failure("failed: {cause.message}")
      road_times.WrongRoadTimes(fault) => old_module_failure(fault.description())
      plan.WrongOldPlan(_) => old_module_failure("made a plan that can't be driven")
    }
  }
}

fn old_module_failure(what_happened: Str) -> Failure {
  Failure { problem: :old_module, messages: ["the Python module {what_happened}"] }
}

fn run(options: Options) {
  claim before output_for(week, lists_circuits) {
    last Week.read returned as_read
      and identical(week, as_read)
      and lists_circuits == options.circuits
  }

  // Nothing is printed until the whole output is ready, and then exactly that.
  claim before io.with_stdout(_) { output_for returned _ }
  claim never uses Stdout except [io.with_stdout]
  claim if succeeds {
    any output_for(_, _) returned text { io.printed() == text }
  }

  output = output_for(read_week(options.week), options.circuits)
  io.with_stdout(add => add(output)) catch e {
    fail Failure { problem: :lost_output, messages: ["the output is incomplete: {e}"] }
  }
}

fn main() -> u8 {
  claim every run(_) failed failure {
    result == failure.problem.exit_code and io.print_error.calls.size == failure.messages.size
  }

  options = cli.read<Options>(program) catch e { return cli.report(e) }
  run(options) catch failure {
    for message in failure.messages { io.print_error("{program}: {message}") }
    return failure.problem.exit_code
  }

  0
}
