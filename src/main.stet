// The command line. Only this module reads files or prints.
import cli
import io
import printf
import system
import unicode
import ./grammar
import ./report { Reporter }
import ./source { Mistake }
import ./warnings

// Builds words from roots and suffixes, and takes written words apart again.
data Options { command: Command }

type Command =
  // take apart these words, or one on each line of input
  | analyze(grammar: cli.File, words: List<Text>, Search)
  // take apart words as a reader types them, with the grammar's swaps
  | lookup(grammar: cli.File, words: List<Text>, Search)
  // build words from parts such as wasi+PL+LOC, or from each line of input
  | generate(grammar: cli.File, parts: List<Text>, Search)
  | check(grammar: cli.File)  // look for mistakes in a grammar

data Search {
  limit: Limit = 100,  // the most letters and parts that a reading may have
}

type Limit = Int where it >= 0, "can't be negative"

Options is cli.Cli { command as "COMMAND" }
Search is cli.Cli { limit as "--limit N" }

data BadGrammar { file: Text, mistake: Mistake }

fn load<T: Owned>(file: cli.File, reader: fn(Str) -> T fails Mistake) -> T {
  text = io.read_text(file.path())
  reader(text) catch mistake { fail BadGrammar { file: file.text(), mistake } }
}

fn check(file: cli.File) -> u8 {
  checked = load(file, warnings.check)
  name = printf.replace_control_chars(file.text())
  for warning in checked.warnings {
    Console.print("{name}:{warning.line}: warning: {warning.message}")
  }

  Console.print(checked.grammar.summary())
  if checked.warnings.is_empty() { 0 } else { 1 }
}

// Answers each argument, or each line of standard input if there are none. Returns the exit code.
fn answer_each(command: report.Command, file: cli.File, arguments: [Text], search: Search) -> u8 {
  loaded = load(file, grammar.read)
  var reporter = Reporter(loaded, command, search.limit)
  var failures =
    arguments.count(argument => not print_answer(edit reporter, unicode.trim(argument)))
  if arguments.is_empty() {
    io.each_stdin_line(line => {
      text = line.utf8_lossy()
      input = unicode.trim(text)
      if not input.is_empty() and not print_answer(edit reporter, input) { failures += 1 }
    })
  }

  if failures == 0 { 0 } else { 1 }
}

// Returns true for a success.
fn print_answer(edit reporter: Reporter, input: Str) -> Bool {
  reporter.answer(input, line => Console.print(line))
}

fn run(options: Options) -> u8 {
  match options.command {
    :analyze(file, words, search) => answer_each(:analyze, file, words, search)
    :lookup(file, words, search) => answer_each(:lookup, file, words, search)
    :generate(file, requests, search) => answer_each(:generate, file, requests, search)
    :check(file) => check(file)
  }
}

fn main() -> u8 {
  options = cli.read<Options>("simi") catch e { return cli.report(e) }
  run(options) catch failure {
    message = match failure {
      BadGrammar(bad) => "{bad.file}:{bad.mistake.line}: {bad.mistake.message}"
      io.Error(e) => "{e.unquoted()}"
    }

    io.report(2, "simi: {system.unquoted_line(message)}")
  }
}
