// A save is all or nothing, and loses neither an input nor anyone else's change.
import sim
import server/scenarios {
  CommandResult, check_all_or_nothing, check_concurrent, read_file, read_file_bytes, run_command,
  start_command, write_file,
}
import ../main { make_link, with_file }
import ./samples { sample, sample_listing }

test "dump reports a missing file, and won't overwrite its input" with scenarios {
  with_file("abc", () => {
    expect run_command("dump x")
      == CommandResult { exit_code: 2, stderr: "hexed: x: no such file or folder\n" }
    expect run_command("dump in -o ./in")
      == CommandResult { exit_code: 2, stderr: "hexed: --out would overwrite the input\n" }
    expect read_file("in") == "abc"
  })
}

test "rebuild may replace the original, but not the listing" with scenarios {
  with_file(sample(), () => {
    write_file("listing", sample_listing.replace("Hello", "Jello"))
    expect run_command("rebuild listing in -o listing")
      == CommandResult { exit_code: 2, stderr: "hexed: --out would overwrite the input\n" }
    expect run_command("rebuild listing in -o in") == CommandResult {}
    expect read_file_bytes("in") == sample().replace("Hello", "Jello")
  })
}

test "a rebuild doesn't replace an original that has changed since it began" with scenarios {
  with_file(sample(), () => {
    make_link()
    out = each("in", "link")
    slow = start_command("rebuild - in -o {out}")
    slow.type_text(sample_listing.replace("Hello", "Jello"))
    expect slow.wait_for_exit(1s) is none
    write_file("in", concat([sample(), "more"]))
    slow.close_input()
    expect slow.wait_for_exit(1m) == 2
    expect slow.stderr() == "hexed: {out}: it has changed since it was read\n"
    expect read_file_bytes("in") == concat([sample(), "more"])
  })
}

test "whenever another program changes the original, a rebuild in place keeps that" with scenarios {
  changed = each(sample().replace("world", "there"), sample() + [0], sample()[..70].list())
  with_file(sample(), () => {
    write_file("listing", sample_listing.replace("Hello", "Jello"))
    make_link()
    out = each("in", "link")
    var operation = 0, lost_at = List<Int>()
    loop {
      operation += 1
      write_file("in", sample())
      (outcome, some(_)) = sim.pause_at_file_operation(
        operation,
        1m,
        () => run_command("rebuild listing in -o {out}"),
        _ => write_file("in", changed),
      ) else break
      if read_file_bytes("in") != changed {
        expect outcome.exit_code == 0
        lost_at.push(operation)
      }
    }

    // No rename can be made to depend on the old file, so a change just before that one is lost.
    expect operation > 5 and lost_at.size <= 1
  })
}

test "of two rebuilds in place, neither loses the other's edit" with scenarios {
  with_file(sample(), () => {
    write_file("first", sample_listing.replace("Hello", "Jello"))
    write_file("second", sample_listing.replace("world", "there"))
    make_link()
    check_concurrent(
      "rebuild first in -o {each("in", "link")}",
      "rebuild second in -o {each("in", "link")}",
      busy: ["busy"],
    )
  })
}

test "whatever fails, a rebuild's output is the old file or the new one" with scenarios {
  with_file(sample(), () => {
    write_file("listing", sample_listing.replace("Hello", "Jello"))
    write_file("out", "old")
    check_all_or_nothing("rebuild listing in -o {each("out", "in")}")
  })
}

test "whatever fails, a saved listing is the old one or the new one" with scenarios {
  with_file(sample(), () => {
    write_file("listing", "old")
    check_all_or_nothing("dump in -o listing")
  })
}
