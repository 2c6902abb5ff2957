// Prints the timeline of each trace in a folder. It exits with 1 if any couldn't be replayed.
import cli
import confinement
import grants

// Shows why the nodes in a folder of bus traces went quiet.
data Options {
  folder: cli.File,  // the folder of traces
}

Options is cli.Cli { folder as "FOLDER" }

fn main() -> u8 {
  options = cli.read<Options>("demo") catch e { return cli.report(e) }
  var status: u8 = 0
  for report in confinement.replay_folder(grants.readable(options.folder.path())) {
    Console.line("== {report.name}")
    match report.verdict {
      :replayed(timeline) => for line in "{timeline}".lines() { Console.print(line) }
      :failed(problem) => {
        Console.print("not replayed: {problem}")
        status = 1
      }
    }
  }

  status
}
