// Commands that are cut off, that run at the same time, or whose store is swapped for another.
import file_details
import io
import sim
import server/scenarios {
  CommandResult, check_all_or_nothing, check_concurrent, run_command, write_file,
}
import ../main {
  failure, files_in, output, readers, stored, with_empty_store, with_old_builds, with_two_builds,
}

table Change | arguments: Str {
  add        | "db add 2015-03-04 tuesday"
  add_other  | "db add 2015-03-04 monday"
  merge      | "db merge 2015"
  fold       | "db fold 2015 --below 1%"
  compact    | "db compact"
}

const state: List<Text> = ["db segments", "db builds", "db show 2015-03-02", "db verify"]

test "whatever fails, a change is made completely or not at all" with scenarios {
  set_time_limit(120s)
  change = each(Change.add, Change.merge, Change.fold, Change.compact)
  with_old_builds(() => check_all_or_nothing(change.arguments, reads: state))
}

test "once a killed change has taken effect, the manifest from before it is older" with scenarios {
  set_time_limit(120s)
  change = each(Change.add, Change.merge)
  with_two_builds(() => {
    older = stored("manifest")
    simulate(() => _ = run_command(change.arguments))
    _ = output("verify")

    // A power cut may follow that command, and undo a change that never said that it was saved.
    if stored("manifest") == older { return }

    write_file("db/manifest", older)
    expect run_command("db compact") == failure(3, "db/manifest is older than segment-000003")
  })
}

test "whatever fails, init can be run again" with scenarios {
  with_empty_store(() => check_all_or_nothing("new init", reads: ["new verify"]))
}

test "two changes at once act as if one ran after the other" (first: Change, second: Change)
    with scenarios {
  set_time_limit(120s)
  with_old_builds(() => check_concurrent(first.arguments, second.arguments, reads: state))
}

test "init doesn't undo a build that's added beside it" with scenarios {
  with_two_builds(() => check_concurrent("db init", Change.add.arguments, reads: state))
}

test "a reader isn't disturbed by a change that removes its files" with scenarios {
  reader = each("db show 2015-03-02", "db verify")
  with_old_builds(() => check_concurrent(reader, "db compact", reads: state))
}

// Ways for the store `other` to take the place of `db`, and where each one's files are afterwards.
table Swap | path: Str | first: Str | second: Str {
  moved    | "db"      | "db.old"   | "db"
  relinked | "current" | "db"       | "other"
}

fn Swap.perform(self) {
  scenarios.main_host().run_function(() => match self {
    :moved => {
      io.rename("db", "db.old")
      io.rename("other", "db")
    }
    :relinked => {
      io.remove("current")
      file_details.make_symlink("other", "current")
    }
  })
}

// Returns what a command does to a copy of these files, if nothing disturbs it.
fn undisturbed(command: Str, files: [(Text, List<u8>)]) -> (CommandResult, List<(Text, List<u8>)>) {
  scenarios.main_host().run_function(() => io.remove_tree("alone"))
  for (name, contents) in files { write_file("alone/{name}", contents) }
  (run_command("alone {command}"), files_in("alone"))
}

test "whenever another store takes its place, a command keeps to one and leaves the other alone"
    with scenarios {
  set_time_limit(120s)
  swap = each(Swap.all)
  command = each(readers + ["init", "add 2015-03-04 monday"])
  with_old_builds(() => {
    for arguments in ["init", "add 2015-03-03 monday", "add 2015-03-02 tuesday"] {
      expect run_command("other {arguments}").exit_code == 0
    }

    for name in [
      "draft-000007-000007", "segment-000007", ".segment-000008.6519503fdf8b575c.saving~",
    ] {
      for folder in ["db", "other"] { write_file("{folder}/{name}", "a killed run's") }
    }

    first = files_in("db")
    second = files_in("other")
    (first_result, first_after) = undisturbed(command, first)
    (second_result, second_after) = undisturbed(command, second)

    var operation = 0
    loop {
      operation += 1
      scenarios.main_host().run_function(() => {
        for name in ["current", "db", "db.old", "other"] { io.remove_tree("./{name}") }
        file_details.make_symlink("db", "current")
      })

      for (name, contents) in first { write_file("db/{name}", contents) }
      for (name, contents) in second { write_file("other/{name}", contents) }
      (result, swapped) = sim.pause_at_file_operation(
        operation,
        1m,
        () => run_command("{swap.path} {command}"),
        _ => swap.perform(),
      )

      if swapped is none { break }
      outcome = (result, files_in(swap.first), files_in(swap.second))
      expect outcome == (first_result, first_after, second)
        or outcome == (second_result, first, second_after)
    }

    expect operation > 3
  })
}
