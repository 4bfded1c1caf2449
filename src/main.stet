// echoes [SCRIPT] [--seed N]
//
// Exits with 0 if the script ran, whatever became of its files, with 1 if it has a mistake, with 2
// if it can't be read, and with 3 if output was lost.
import cli
import io
import system
import ./narrator { Narrator }
import ./script

// Keeps files in radio echoes, and shows which power cuts they outlast. Runs SCRIPT, or standard
// input, which has one command on each line:
//
//   write NAME TEXT [via BODY...]    store text, with a copy on each BODY
//   fill NAME SIZE [via BODY...]     store random bytes, such as 20kB
//   write NAME TEXT outlasting TIME  store text, staggered for a cut of TIME
//   fill NAME SIZE outlasting TIME   the same, for random bytes
//   read NAME                        wait for a file's echoes
//   protect NAME TIME                stagger a stored file for a cut of TIME
//   delete NAME                      let its echoes die
//   wait TIME                        let time pass, such as 90s or 2h
//   settle                           wait until it's safe to cut again
//   cut TIME [in TIME]               cut the power, now or later
//   static PERCENT%                  garble echoes at random from now on
//   flare BODY                       garble all that's on one path
//   list                             show the station's directory
//   outlast                          show which cuts each file can outlast
//   sky                              show the moons and planets
data Options {
  script: cli.FileOrDash?,
  seed: u64 = 0,  // chooses the static and the random bytes
}

Options is cli.Cli { script as "SCRIPT" }

fn run(options: Options) {
  source = io.reader_or_stdin(options.script?.path()).read_all() catch e {
    fail Failure.unreadable("{e}")
  }

  commands = script.parse(source) catch mistake {
    fail Failure.mistake("line {mistake.line_number}: {mistake.message}")
  }

  var story = Narrator(options.seed), output = List<u8>()
  {
    var done = 0
    while done < commands.size {
      done += story.run_some(commands[done..], edit output)
      io.write_stdout(output)
      output.clear()
    }

    io.write_stdout(story.summary())
  } catch e {
    fail Failure.unwritable("the output is incomplete: {e}")
  }
}

type Failure = mistake(Text) | unreadable(Text) | unwritable(Text)

fn main() -> u8 {
  options = cli.read<Options>("echoes") catch e { return cli.report(e) }
  run(options) catch failure {
    (exit_code, message) = match failure {
      :mistake(message) => (u8(1), message)
      :unreadable(message) => (u8(2), message)
      :unwritable(message) => (u8(3), message)
    }

    return io.report(exit_code, "echoes: {system.unquoted_line(message)}")
  }

  0
}
