// notices MANIFEST --out FOLDER --timeout DURATION [--jobs N] [--max-output SIZE]
//
// Runs each component's script, writes a notice file for each bundle, and prints a summary.
import cli
import exec
import io
import logging
import settings
import sockets
import system
import ./bundles { Outcomes }
import ./manifest { Bundle, Manifest }
import ./runner
import ./summary { WriteErrors }

// The scripts are run in one batch, and no file is saved until all of that batch has ended.
claim before runner.run_all(_, _, _) { runner.run_all never called }
claim never uses exec.start except [runner.run_all]
claim never uses Exec.spawn except [exec.start]
claim before io.save(_, _, _) { runner.run_all returned _ }
claim never uses files except [files.read, io.make_folders, io.lock, io.save, runner.run_all]

// The runner is held to the limits that were typed.
claim before runner.run_all(_, _, limits) {
  any cli.read<Options>(_, _, _, _, _) returned options {
    limits.jobs == options.jobs
      and limits.timeout == options.timeout
      and limits.max_output_bytes == options.max_output?.bytes
  }
}

// Runs each component's notice script, and writes one notice file for each bundle.
data Options {
  manifest: cli.File,
  out: cli.File,          // where to write BUNDLE.NOTICE.txt
  timeout: Timeout,       // the time limit for each script, such as 30s or 5m
  jobs: runner.Jobs = 4,  // how many scripts to run at once
  max_output: ByteSize?,  // stop a script that prints more than this, such as 64M
}

Options is cli.Cli {
  manifest as "MANIFEST"
  out as "-o --out FOLDER"
  timeout as "-t --timeout DURATION"
  jobs as "-j --jobs N"
  max_output as "--max-output SIZE"
}

type Timeout = Duration where it > 0s, "must be more than 0s"

data ByteSize { bytes: Int }

ByteSize is Shown {
  fn text(self) -> Text { "{@bytes}" }
}

ByteSize is FromText {
  misfit = "must be a size, such as 64M"
  fn read(text: Str) -> ByteSize? {
    ByteSize { bytes: try settings.SizeBase.binary.parse_size(text) }
  }
}

fn main() -> u8 {
  options = cli.read<Options>("notices") catch e { return cli.report(e) }

  // A signal cancels the run, which then needs long enough to stop its scripts.
  (exit_code, received) = sockets.until_signal([:int, :term, :hup], runner.grace + 5s, () => {
    run(options) catch e {
      match e {
        manifest.Invalid(invalid) => report(2, "{options.manifest.text()}: {invalid.message}")
        io.Error(error) => report(2, error.unquoted())
        runner.Interrupted(_) => report(3, "interrupted, so no file was written")
      }
    }
  })

  if received is some(signal) { Signals.exit_with_signal(signal) }
  exit_code
}

fn run(options: Options) -> u8 {
  plan = manifest.parse(io.read(options.manifest.path()))
  out = options.out.path()
  io.make_folders(out)

  // Otherwise another run could replace a file that this run's summary calls complete.
  _lock = io.lock("{out}/", 0s) catch io.Error { reason: :busy, .. } {
    return report(2, "another run is writing to {out.display()}")
  }

  base = options.manifest.setting().parent_folder()
  limits = runner.Limits {
    jobs: options.jobs,
    timeout: options.timeout,
    max_output_bytes: options.max_output?.bytes,
  }

  ended = with Log = logging.JsonLogger.new() { runner.run_all(plan.scripts, base, limits) }

  write_errors = write_files(plan.bundles, ended, out)

  // After a signal that came between two saves, the summary still has to say which files are new.
  as_cleanup(() => io.write_stdout(summary.render(plan, ended, write_errors))) catch e {
    return report(3, "the summary was lost: {e.unquoted()}")
  }

  summary.exit_code(plan.bundles, ended, write_errors)
}

// A file that can't be written doesn't hold back the others.
fn write_files(all: [Bundle], ended: Outcomes, out: Path) -> WriteErrors {
  proved require every bundle in all { bundles.all_ended(bundle, ended) }

  var errors: WriteErrors = Map()
  for bundle in all {
    io.save("{out}/{bundle.name}.NOTICE.txt", bundles.render(bundle, ended)) catch e {
      errors[bundle.name] = "{e.reason}"
    }
  }

  errors
}

fn report(exit_code: u8, message: Str) -> u8 {
  io.report(exit_code, "notices: {system.unquoted_line(message)}")
}
