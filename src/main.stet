// The command, which reads a scenario, plays it and prints what happened.
import cli
import io
import system
import ./narrative
import ./scenario { Scenario }
import ./simulation { Run, Settings }
import ./timeline { Width }
import ./totals { Totals }

// Simulates a gang scheduler on a faulty network. It reads the scenario from FILE, or else from
// standard input.
data Options {
  file: cli.File?,
  seed: Int = 1,      // decides which messages are lost, repeated and delayed
  until: Size?,       // stop after tick N at the latest
  width: Width = 90,  // draw the timeline in at most N columns
  totals: Bool,       // say how many machine-ticks were spent computing, repeating and saving
}

Options is cli.Cli { file as "FILE" }

fn conclusion(run: Run) -> Text {
  match run.ending {
    :complete => "Every job has ended, and every machine is released, at tick {run.last_tick}."
    :still_held =>
      "Every job has ended, but not every machine is released, at tick {run.last_tick}."
    :stuck => "Stopped at tick {run.last_tick}: too few machines are left for the waiting jobs."
    :cut_short => "Stopped at tick {run.last_tick} with work left. A later --until goes further."
  }
}

fn report(plot: Scenario, run: Run, options: Options) -> Text {
  totals_line = if options.totals { "{Totals(plot.jobs.size, run).sentence()}\n" } else { "" }
  sections = [
    timeline.draw(plot, run, options.width),
    timeline.job_table(plot, run),
    "Events (* explains a reservation)\n{narrative.tell(plot, run)}",
    "{totals_line}{conclusion(run)}\n",
  ]
  sections.join("\n")
}

fn complain(exit_code: u8, message: Str) -> u8 {
  io.report(exit_code, "gangs: {system.unquoted_line(message)}")
}

fn main() -> u8 {
  options = cli.read<Options>("gangs") catch e { return cli.report(e) }
  input = io.reader_or_stdin(options.file?.path()).read_all() catch e { return complain(2, "{e}") }
  text = input.utf8() else return complain(2, "the scenario isn't UTF-8")
  plot = scenario.parse(text) catch problem { return complain(2, problem.message) }
  run = simulation.play(plot, Settings { seed: options.seed, until: options.until })
  io.with_stdout(add => add(report(plot, run, options))) catch e {
    return complain(3, "the output is incomplete: {e}")
  }

  if run.ending is :stuck | :cut_short { 1 } else { 0 }
}
