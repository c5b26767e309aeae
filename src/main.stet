// The command line: its options, its messages for failures and its exit codes.
import cli
import io
import system
import time { Date }
import ./changes
import ./collapsed
import ./comparison { Subject }
import ./dates { Range, all_time }
import ./history { Period }
import ./queries
import ./refusal { Refusal }
import ./store
import ./threshold { Threshold }

// Keeps years of nightly profiles in the folder STORE. A DATE looks like 2026-03-14.
// A RANGE is a day, a month or a year, or runs between two, as in 2025-11..2026 or ..2024-06.
data Options { store: cli.File, command: Command }

type Command =
  | init  // make an empty store
  | add(date: Date, file: cli.FileOrDash?)  // add a build's collapsed stacks, from FILE or stdin
  | show(date: Date)  // print a build's collapsed stacks
  | callers(function: Text, range: Range?, Callers)  // list a function's heaviest callers
  | compare(before: Range, after: Range, Compare)  // list what changed between two ranges
  | history(function: Text, range: Range?, History)  // follow a function, and find its largest step
  | builds(range: Range?)  // list builds, with their totals
  | segments  // list segments, with their sizes
  | compact  // merge and fold whatever is old enough
  | merge(range: Range)  // merge the segments in a range into one
  | fold(range: Range, Fold)  // fold the small branches of each segment in a range, for good
  | verify  // read the whole store, and report damage

type RowCount = Int where it >= 1

data Callers {
  top: RowCount = 20,  // how many callers to list
}

data Compare {
  subject: Subject = :function,  // functions with all that they call, or whole stacks
  top: RowCount = 20,            // how many changes to list
}

data History {
  period: Period = :day,  // how long each row is
  also: List<Text>,       // another name to follow as the same function
}

data Fold {
  below: Threshold,  // a share of a build's samples, such as 0.1%
}

Options is cli.Cli { store as "STORE", command as "COMMAND" }
Compare is cli.Cli { subject as "--by" }
History is cli.Cli { period as "--by", also as "--also NAME" }
Fold is cli.Cli { below as "--below PERCENT" }

// The tests of kills and power cuts cover `create` and `change`, so no command may write around
// them.
claim never uses files except [
  files.read,
  io.Folder.lock,
  store.create,
  store.change,
  store.Store.put,
]

// A path may come to name another store at any moment. So a command opens its store's folder, and
// reaches the files only through that.
claim never uses files except [
  changes.read_build,
  io.make_folders,
  io.Folder.open_to_read,
  io.Folder.open_to_edit,
  io.Folder.lock,
  io.Folder.list_names,
  io.Folder.exists,
  io.Folder.stat,
  io.Folder.read,
  io.Folder.open,
  io.Folder.save,
  io.Folder.create_new,
  io.Folder.open_to_write,
  io.Folder.rename,
  io.Folder.remove,
  io.Folder.sync,
  io.File.size,
  io.File.read_exact,
  io.File.add,
  io.File.close,
]

// Nothing in that folder is altered before the command has locked everyone else out.
spec fn has_locked() -> Bool { io.Folder.lock(shared: false) returned _ }

claim before io.Folder.save inside store.create, store.change { has_locked() }
claim before io.Folder.create_new inside store.create, store.change { has_locked() }
claim before io.Folder.open_to_write inside store.create, store.change { has_locked() }
claim before io.Folder.rename inside store.create, store.change { has_locked() }
claim before io.Folder.remove inside store.create, store.change { has_locked() }

claim before store.Store.put(_, _, _) inside store.change {
  store.save_manifest never called and store.Store.commit never called
}

const exit_refused = 1
const exit_io_failed = 2  // std/cli uses this for a bad command line too.
const exit_damaged = 3

fn run(folder: Path, command: Command) -> Text {
  match command {
    :init => changes.init(folder)
    :add(date, file) => changes.add(folder, date, file?.path())
    :show(date) => queries.show(store.open(folder), date)
    :callers(function, range, options) => {
      queries.callers(store.open(folder), function, range else all_time, options.top)
    }
    :compare(before, after, options) => {
      queries.compare(store.open(folder), before, after, options.subject, options.top)
    }
    :history(function, range, options) => {
      queries.history(
        store.open(folder),
        [function] + options.also,
        range else all_time,
        options.period,
      )
    }
    :builds(range) => queries.builds(store.open(folder), range else all_time)
    :segments => queries.segments(store.open(folder))
    :compact => changes.compact(folder, time.date(Clock.now()))
    :merge(range) => changes.merge(folder, range)
    :fold(range, options) => changes.fold(folder, range, options.below)
    :verify => queries.verify(store.open(folder))
  }
}

fn explain(refusal: Refusal) -> Text {
  match refusal {
    :duplicate(date) => "there's already a build for {date}"
    :no_builds(range) => "there's no build in {range}"
    :splits_segment(dates) => "the range takes only part of the segment {dates}"
  }
}

fn report(exit_code: u8, message: Str) -> u8 {
  io.report(exit_code, "profiles: {system.unquoted_line(message)}")
}

fn main() -> u8 {
  // A command opens one folder, so the one that it locks is the one that it reads and alters.
  claim io.Folder.open_to_read.calls.size + io.Folder.open_to_edit.calls.size <= 1

  options = cli.read<Options>("profiles") catch e { return cli.report(e) }
  folder = options.store.text()

  // The output is printed after the store is closed, so that a slow reader holds nobody up.
  io.with_stdout(print => print(run(options.store.path(), options.command))) catch e {
    return match e {
      collapsed.BadLine(bad) => report(exit_refused, "line {bad.number}: {bad.problem.message}")
      collapsed.NoSamples(_) => report(exit_refused, "the profile has no samples")
      collapsed.CutShort(_) => {
        report(exit_refused, "the last line has no newline, so the profile may be cut short")
      }
      Refusal(refusal) => report(exit_refused, explain(refusal))
      store.NotAStore(_) => report(exit_refused, "{folder} isn't a store, which `init` makes")
      store.FolderInUse(_) => report(exit_refused, "{folder} isn't empty, and has no manifest")
      store.Damaged(damage) => report(exit_damaged, "{folder}/{damage.file} is damaged or missing")
      store.OlderManifest(newer) => {
        report(exit_damaged, "{folder}/manifest is older than {newer.file}")
      }
      io.Error(failure) => report(exit_io_failed, failure.unquoted())
    }
  }

  0
}
