// DISGUISE_KEY=SECRET disguise POLICY [DUMP]
//
// Writes the dump to standard output with its personal values replaced, as the policy says.
import cli
import io
import settings
import system { Stdout }
import ./cipher { Key }
import ./pieces { Input }
import ./policy { BadPolicy, Policy }
import ./refusal { Refusal }
import ./stream { LostOutput }

const exit_bad_dump: u8 = 1
const exit_bad_setup: u8 = 2
const exit_lost_output: u8 = 3

// Writes a database dump to standard output, with made-up values in place of personal ones.
// The secret in the environment variable DISGUISE_KEY decides which.
data Options {
  policy: cli.File,       // what to do with each column
  dump: cli.FileOrDash?,  // the dump, or else standard input
}

Options is cli.Cli { policy as "POLICY", dump as "DUMP" }

fn run(options: Options, key: Key) {
  claim if succeeds { stream.disguise returned _ }
  claim never uses Stdout except [stream.write]

  column_policy = Policy.parse(io.read_text(options.policy.path()))
  row_counts = stream.disguise(Input.open(options.dump?.path()), column_policy, key)
  for (table_name, count) in row_counts {
    Log.line(system.unquoted_line("{table_name}: {count.with_noun("row", "rows")}"))
  }
}

fn report(exit_code: u8, message: Str) -> u8 {
  io.report(exit_code, "disguise: {system.unquoted_line(message)}")
}

fn main() -> u8 {
  // A run that has stopped early never exits with 0.
  claim if result == 0 { run never failed }

  options = cli.read<Options>("disguise") catch e { return cli.report(e) }
  passphrase = settings.secret("DISGUISE_KEY")
    else return report(exit_bad_setup, "set DISGUISE_KEY to a long random secret")
  run(options, Key.new(passphrase.expose())) catch failure {
    return match failure {
      Refusal(e) if e.reason is :unsuitable_policy(_) => report(exit_bad_setup, "{e}")
      Refusal(e) => report(exit_bad_dump, "{e}")
      BadPolicy(e) => report(exit_bad_setup, "policy {e}")
      io.Error(e) => report(exit_bad_setup, "{e}")
      LostOutput(e) => report(exit_lost_output, "the output is incomplete: {e.cause}")
    }
  }

  0
}
