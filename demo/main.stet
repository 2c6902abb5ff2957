// Prints the timeline or the outages of each trace in a folder. It exits with 1 if any couldn't be
// replayed, or there were none.
import cli
import confinement
import grants
import io

// Shows why the nodes in a folder of bus traces went quiet.
data Options {
  folder: cli.File,  // the folder of traces
  outages: Bool,     // print each trace's outages in place of its timeline
}

Options is cli.Cli { folder as "FOLDER" }

fn main() -> u8 {
  // Given a folder, it exits with 0 exactly when it replayed a trace and refused none.
  claim if not (cli.read<Options> failed _) {
    (succeeds and result == 0) == any confinement.replay_folder returned reports {
      not reports.is_empty() and every report in reports { report.verdict is :replayed(_) }
    }
  }

  options = cli.read<Options>("demo") catch e { return cli.report(e) }
  reports = confinement.replay_folder(grants.readable(options.folder.path())) catch error {
    // The handle doesn't tell the package where it is, so the error only has "." for it.
    fail io.Error { ..error, path: options.folder.text() }
  }

  if reports.is_empty() {
    Log.line("error: {quoted_line(options.folder.text())}: it has no traces directly in it")
    return 1
  }

  var status: u8 = 0
  for at, report in reports {
    invariant (status == 0) == every done in reports[..at] { done.verdict is :replayed(_) }

    Console.line("== {report.name}")
    match report.verdict {
      :replayed(timeline) => print_replay(timeline, options)
      :failed(problem) => {
        Console.print("not replayed: {problem}")
        if report.partial is some(partial) {
          Console.print("before line {partial.refused_line}:")
          print_replay(partial.timeline, options)
        }

        status = 1
      }
    }
  }

  status
}

fn print_replay(timeline: confinement.Timeline, options: Options) {
  if options.outages { print_outages(timeline.outages) } else { print_lines("{timeline}") }
}

fn print_outages(outages: [confinement.Outage]) {
  if outages.is_empty() { Console.print("no node went bus-off") }
  for outage in outages { print_lines("{outage}") }
}

fn print_lines(text: Str) {
  for line in text.lines() { Console.print(line) }
}
