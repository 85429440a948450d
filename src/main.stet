// The command line. Only this module reads files or prints.
import cli
import io
import system
import ./grammar { Grammar }
import ./source { Mistake }

// Builds words from roots and suffixes, and takes written words apart again.
data Options { command: Command }

type Command =
  | check(grammar: cli.File)  // look for mistakes in a grammar

Options is cli.Cli { command as "COMMAND" }

data BadGrammar { file: Text, mistake: Mistake }

fn load(file: cli.File) -> Grammar {
  text = io.read_text(file.path())
  grammar.read(text) catch mistake { fail BadGrammar { file: file.text(), mistake } }
}

fn check(loaded: Grammar) -> u8 {
  Console.print(loaded.summary())
  0
}

fn run(options: Options) -> u8 {
  match options.command {
    :check(file) => check(load(file))
  }
}

fn main() -> u8 {
  options = cli.read<Options>("simi") catch e { return cli.report(e) }
  run(options) catch failure {
    message = match failure {
      BadGrammar(bad) => "{bad.file}:{bad.mistake.line}: {bad.mistake.message}"
      io.Error(e) => "{e.unquoted()}"
    }

    io.report(2, "simi: {system.unquoted_line(message)}")
  }
}
