// notices MANIFEST --out FOLDER --timeout DURATION [--jobs N] [--max-output SIZE] [--cache FOLDER]
//
// Runs each component's script, writes a notice file for each bundle, and prints a summary.
import cli
import exec
import io
import logging
import settings
import sockets
import system
import ./arguments
import ./bundles { Outcomes }
import ./cache { Cache, Miss }
import ./file_digests { Digests }
import ./keeper
import ./log_buffer { LogBuffer }
import ./manifest { Bundle, Component, Manifest }
import ./pool
import ./runner
import ./summary { WriteErrors }

// The scripts are run in one batch, and no file is saved until all of that batch has ended.
claim before runner.run_all(_, _, _, _) { runner.run_all never called }
claim never uses exec.start except [runner.run_all]
claim never uses Exec.spawn except [exec.start]
claim before io.save(_, _, _) { runner.run_all returned _ }

claim never uses files except [files.read, io.make_folders, io.lock, io.save, exec.start, Miss.keep]

// The manifest is the one that was named, and its scripts run under the limits that were typed.
claim before manifest.parse(source, _) {
  last cli.read<Options>(_, _, _, _, _) returned options
    and last io.read(path, _) returned contents
    and path == options.manifest.path()
    and source == contents
}

claim before runner.run_all(components, _, limits, _) {
  last cli.read<Options>(_, _, _, _, _) returned options
    and last manifest.parse(_, _) returned plan
    and identical(components, plan.components)
    and limits.jobs == options.jobs
    and limits.timeout == options.timeout
    and limits.max_output_bytes == options.max_output.bytes
}

// There's a cache only if one was named, and it looks for files where the scripts are looked for.
claim before runner.run_all(_, base, _, kept) {
  last cli.read<Options>(_, _, _, _, _) returned options
    and if options.cache is some(named) {
      kept is some(opened) and opened.folder == named.path() and opened.base == base
    } else {
      kept is none
    }
}

claim never uses Miss.keep except [runner.run_all]
claim never uses Digests.remember except [file_digests.digest_file]

// Whatever is saved or printed is the text for that manifest, and for what came of its scripts.
claim before io.save(path, text, _) {
  last cli.read<Options>(_, _, _, _, _) returned options
    and last manifest.parse(_, _) returned plan
    and last runner.run_all(_, _, _, _) returned results
    and any bundle in plan.bundles {
      is_file_of(bundle, results.ended, options.out.path(), path, text)
    }
}

claim before io.write_stdout(text) {
  last cli.read<Options>(_, _, _, _, _) returned options
    and last manifest.parse(_, _) returned plan
    and last runner.run_all(_, _, _, _) returned results
    and last write_files(_, _, _) returned write_errors
    and text == summary.summary_text(plan, results.ended, write_errors, results.reused)
    and every bundle in plan.bundles {
      write_errors.has(bundle.name) or was_saved(bundle, results.ended, options.out.path())
    }
}

claim never uses Stdout except [cli.read, cli.report, io.write_stdout]
claim never uses Exit.quit except [cli.read, cli.report]

spec fn is_file_of(bundle: Bundle, ended: Outcomes, out: Path, path: Path, text: [u8]) -> Bool {
  path == file_path(bundle, out) and text == bundles.file_text(bundle, ended)
}

spec fn was_saved(bundle: Bundle, ended: Outcomes, out: Path) -> Bool {
  any io.save(path, text, _) returned _ { is_file_of(bundle, ended, out, path, text) }
}

// Runs each component's notice script, and writes one notice file for each bundle.
data Options {
  manifest: cli.File,
  out: cli.File,                              // where to write BUNDLE.NOTICE.txt
  timeout: Timeout,                           // the time limit for each script, such as 30s or 5m
  jobs: pool.Jobs = 4,                        // how many scripts to run at once
  max_output: ByteSize = default_max_output,  // stop a script that prints more than this
  cache: cli.File?,                           // where to keep notices for reuse
}

Options is cli.Cli {
  manifest as "MANIFEST"
  out as "-o --out FOLDER"
  timeout as "-t --timeout DURATION"
  jobs as "-j --jobs N"
  max_output as "--max-output SIZE"
  cache as "--cache FOLDER"
}

type Timeout = Duration where it > 0s, "must be more than 0s"

data ByteSize { bytes: pool.ByteCount }

const mebibyte = 1 << 20
const default_max_output = ByteSize { bytes: 64 * mebibyte }

ByteSize is Shown {
  fn text(self) -> Text {
    if @bytes % mebibyte == 0 { "{@bytes / mebibyte}M" } else { "{@bytes}" }
  }
}

ByteSize is FromText {
  misfit = "must be a size, such as 64M"
  fn read(text: Str) -> ByteSize? {
    ByteSize { bytes: try settings.SizeBase.binary.parse_size(text) }
  }
}

fn main() -> u8 {
  claim if result == 0 { run returned 0 }

  options = cli.read<Options>("notices") catch e { return cli.report(e) }

  // A signal cancels the run, which then needs long enough to stop its scripts and keep notices.
  time_to_stop = pool.grace + 5s + if options.cache is none { 0s } else { keeper.time_to_keep }
  (exit_code, received) = sockets.until_signal([:int, :term, :hup], time_to_stop, () => {
    run(options) catch e {
      match e {
        manifest.Invalid(invalid) => report(2, "{options.manifest.text()}: {invalid.message}")
        io.Error(error) => report(2, error.unquoted())
        pool.Interrupted(_) => report(3, "interrupted, so no file was written")
      }
    }
  })

  if received is some(signal) { Signals.exit_with_signal(signal) }
  exit_code
}

fn run(options: Options) -> u8 {
  // A build that goes by the exit code never ships a bundle that lacks a notice or a new file.
  claim if succeeds and result == 0 {
    last manifest.parse(_, _) returned plan
      and last runner.run_all(_, _, _, _) returned results
      and every bundle in plan.bundles {
        bundles.has_every_notice(bundle, results.ended)
          and was_saved(bundle, results.ended, options.out.path())
      }
  }

  plan = manifest.parse(io.read(options.manifest.path()), arguments.room())
  out = options.out.path()
  io.make_folders(out)

  // Otherwise another run could replace a file that this run's summary calls complete.
  _lock = io.lock("{out}/", 0s) catch io.Error { reason: :busy, .. } {
    return report(2, "another run is writing to {out.display()}")
  }

  base = options.manifest.setting().parent_folder()
  limits = pool.Limits {
    jobs: options.jobs,
    timeout: options.timeout,
    max_output_bytes: options.max_output.bytes,
  }

  kept = if options.cache is some(folder) { some(Cache.open(folder.path(), base)) } else { none }
  var log = LogBuffer.open()
  results = run_scripts(plan.components, base, limits, kept, edit log) catch e {
    log.flush()
    fail e
  }

  log.flush()
  runner.Results { ended, reused } = results
  write_errors = write_files(plan.bundles, ended, out)

  // After a signal that came between two saves, the summary still has to say which files are new.
  as_cleanup(() => io.write_stdout(summary.render(plan, ended, write_errors, reused))) catch e {
    return report(3, "the summary was lost: {e.unquoted()}")
  }

  summary.exit_code(plan.bundles, ended, write_errors)
}

// Time limits are only enforced, and output is only read, while this program is free to run. So
// nothing here may use a call that stops the whole program, as a print to a full pipe does, or a
// start or a call on files outside `cores.without_blocking`.
fn run_scripts(
  components: Map<Text, Component>,
  base: Str,
  limits: pool.Limits,
  kept: Cache?,
  edit log: LogBuffer,
) -> runner.Results
    uses programs, files, tasks, Clock, Digests, Log.implement, exec.any_program, system.any_path {
  with Log = edit log {
    with Log = logging.JsonLogger.new() { runner.run_all(components, base, limits, kept) }
  }
}

// A file that can't be written doesn't hold back the others.
fn write_files(all: [Bundle], ended: Outcomes, out: Path) -> WriteErrors {
  proved require every bundle in all { bundles.all_ended(bundle, ended) }
  claim every bundle in all { result.has(bundle.name) or was_saved(bundle, ended, out) }

  var errors: WriteErrors = Map()
  for index, bundle in all {
    invariant every done in all[..index] { errors.has(done.name) or was_saved(done, ended, out) }

    io.save(file_path(bundle, out), bundles.render(bundle, ended)) catch e {
      errors[bundle.name] = "{e.reason}"
    }
  }

  errors
}

fn file_path(bundle: Bundle, out: Path) -> Path { "{out}/{bundle.name}.NOTICE.txt" }

fn report(exit_code: u8, message: Str) -> u8 {
  io.report(exit_code, "notices: {system.unquoted_line(message)}")
}
