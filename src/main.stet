// spotcheck --plan PLAN --fast COMMAND --reference COMMAND --out FOLDER [RECORDS]
import cli
import exec
import io
import sockets
import system
import tasks
import ./calculator { Calculator }
import ./folder { Folder }
import ./input { Input }
import ./inspection { Count }
import ./job { Job }
import ./plan { Plan }
import ./retries { Retries }
import ./run

// Results reach the disk only by `Folder.publish`, which needs a lot whose checks are complete.
// `exec.run` is listed because it can redirect a command's streams, though it doesn't here.
claim never uses files except [files.read, Folder.open, Folder.publish, Folder.save_note, exec.run]

// So the claims on `release_next` cover every lot.
claim never uses Folder.publish except [run.release_next]

// Runs records through a fast command, and releases them in lots once a reference command has
// checked them. Reads standard input if no file is named.
data Options {
  records: cli.File?,
  plan: cli.File,          // the inspection plan, in JSON
  fast: cli.Setting,       // the shell command that calculates every record
  reference: cli.Setting,  // the trusted shell command that checks it
  out: cli.File,           // the folder that lots are released to
  name: Text?,             // what the folder knows this input by, if not its file's name
  jobs: Count = 1,         // how many copies of the reference command may run at once
  timeout: Timeout?,       // the time limit for each run of a command, such as 90s
  retries: Retries = 0,    // how many more times to try a command that fails
}

Options is cli.Cli {
  records as "RECORDS"
  plan as "--plan PLAN"
  fast as "--fast COMMAND"
  reference as "--reference COMMAND"
  out as "--out FOLDER"
  name as "--name NAME"
  jobs as "-j --jobs N"
  timeout as "--timeout DURATION"
  retries as "--retries N"
}

type Timeout = Duration where it > 0s

fn input_name(options: Options) -> Text {
  if options.name is some(name) { return name }
  (whole, after_slash) = (options.records?.text() else "-").cut_last('/')
  after_slash else whole
}

fn release_records(options: Options, declared: Plan) {
  timeout = options.timeout else forever
  job = Job {
    plan: declared,
    fast: Calculator { role: "fast", command: options.fast.text(), timeout },
    reference: Calculator { role: "reference", command: options.reference.text(), timeout },
    max_running: options.jobs,
    retries: options.retries,
    input_name: input_name(options),
  }

  var source = Input.open(options.records?.path())
  var out = Folder.open(options.out.path(), job.input_name)
  run.release_all(job, edit source, edit out)
}

fn report(exit_code: u8, message: Str) -> u8 {
  io.report(exit_code, "spotcheck: {system.unquoted_line(message)}")
}

fn main() -> u8 {
  options = cli.read<Options>("spotcheck") catch e { return cli.report(e) }
  declared = plan.parse(io.read(options.plan.path())) catch e {
    return report(2, "can't use the plan: {e}")
  }

  // A signal cancels the work, which then needs long enough to stop its commands.
  (exit_code, received) = sockets.until_signal([:int, :term, :hup], calculator.grace * 2, () => {
    release_records(options, declared) catch e { return report(1, "{e}") }
    0
  })

  if received is some(signal) { Signals.exit_with_signal(signal) }
  exit_code
}
