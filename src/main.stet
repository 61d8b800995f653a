import cli
import io
import printf
import ./display
import ./ingest
import ./store

// Keeps a table in files that are shaped by the queries that people ask of it.
type Command =
  | load(folder: cli.File, csv: cli.FileOrDash, LoadOptions)  // make a table from a CSV file
  | show(folder: cli.File)                                    // describe the table

data LoadOptions {
  text: List<Text>,  // keep this column as text, even if it looks like numbers
}

Command is cli.Cli
LoadOptions is cli.Cli { text as "--text COLUMN" }

fn run(command: Command) {
  match command {
    :load(folder, csv, options) =>
      Console.print("loaded {display.rows(ingest.load(folder.path(), csv.path(), options.text))}")
    :show(folder) => print_lines(display.overview(store.open_to_read(folder.path()).manifest))
  }
}

// Column names and queries are other people's text, which mustn't control the terminal.
fn print_lines(lines: [Text]) {
  for line in lines { Console.print(printf.replace_control_chars(line)) }
}

fn main() -> u8 {
  command = cli.read<Command>("leafcut") catch e { return cli.report(e) }
  run(command) catch e { return io.report(1, "leafcut: {e}") }
  0
}
