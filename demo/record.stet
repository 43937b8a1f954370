import cli
import io
import ./quartet

// Writes the demo's four recordings and two later takes, as FOLDER/violin1.csv and so on.
data Options { folder: cli.File }

Options is cli.Cli { folder as "FOLDER" }

fn main() -> u8 {
  options = cli.read<Options>("record") catch e { return cli.report(e) }
  folder = options.folder.path()
  io.make_folders(folder)
  for (name, text) in quartet.recordings() + quartet.later_takes() {
    io.save("{folder}/{name}.csv", text)
  }

  0
}
