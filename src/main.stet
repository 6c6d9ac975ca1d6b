// substitutes WAVE
//
// Reads a wave of orders, and prints its picking changes and a comparison with the old allocation.
import cli
import io
import system
import ./plan { plan_wave }
import ./report { report }
import ./wave_file { read_wave }

// Shares out substitutes across a wave of grocery orders.
data Options {
  wave: cli.FileOrDash,  // the wave's JSON file, or - for standard input
}

Options is cli.Cli { wave as "WAVE" }

type Failure { exit_code: u8, message: Text }

// Nothing else is printed for the pickers, apart from --help.
claim never uses Stdout except [run, cli.read, cli.report]

fn run(options: Options) {
  claim never uses Stdout except [io.write_stdout]
  claim io.write_stdout.calls.size <= 1
  claim if succeeds { io.write_stdout returned _ }

  // The wave is read from the whole input.
  claim before read_wave(bytes) {
    any io.Reader.read_all(_, _) returned input { bytes == input }
  }

  // What's printed is the report of a checked plan, for the wave that was read.
  claim before io.write_stdout(printed) {
    any read_wave(_) returned given {
      any report(reported) returned text {
        identical(reported.wave, given) and printed == text.bytes
      }
    }
  }

  source = io.reader_or_stdin(options.wave.path()).read_all() catch e {
    fail Failure { exit_code: 2, message: "{e}" }
  }

  wave = read_wave(source) catch e { fail Failure { exit_code: 1, message: e.message } }

  for word in wave.unmatched_exclusions() {
    Log.line("substitutes: warning: no product matches the exclusion {word}")
  }

  plan = plan_wave(wave) catch _ {
    fail Failure { exit_code: 4, message: "the old module's allocation breaks the rules" }
  }

  io.write_stdout(report(plan)) catch e {
    fail Failure { exit_code: 3, message: "the output is incomplete: {e}" }
  }
}

fn main() -> u8 {
  options = cli.read<Options>("substitutes") catch e { return cli.report(e) }
  run(options) catch failure {
    return io.report(failure.exit_code, "substitutes: {system.unquoted_line(failure.message)}")
  }

  0
}
