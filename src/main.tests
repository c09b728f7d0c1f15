// These tests run the real main on a simulated machine.
import server/scenarios {
  CommandResult, check_all_or_nothing, check_concurrent, read_file, run_command, write_file,
}
import ./samples { preamble, script_text }

fn with_tool(scene: fn()) {
  script = script_text("{preamble}; expose 3; inseparable; expose 3; end; filter R; expose")
  scenarios.run(main, autostart: false, files: [("night", script)], scene)
}

test "writes the blocks that fit, and reports the one that doesn't" with scenarios {
  with_tool(() => {
    ran = run_command("night --limit 6m --out queue")
    expect ran.exit_code == 1 and ran.stderr == ""
    expect ran.stdout.starts_with("7 science exposures in 4 blocks: 3 ready, 1 withheld.")
    expect ran.stdout.contains(
      "Block 3 is 0:01:49 over the limit: exposures 4-6, inseparable on lines 7-9."
    )
    expect read_file("queue/report.txt") == ran.stdout
    expect read_file("queue/block-003.obs") is none
    expect read_file("queue/block-004.obs") == """
      # Block 4 of 4, which takes 0:03:29.
      point A 01:00:00 -30:00:00
      filter R
      binning 1x1
      readout slow
      exptime 100
      expose 1  # line 11, exposure 7

      """
  })
}

test "the report is the same without --out" with scenarios {
  with_tool(() => {
    preview = run_command("night")
    expect preview.exit_code == 0
    expect run_command("night --out queue") == preview
  })
}

test "a folder that holds another run's blocks is left alone" with scenarios {
  with_tool(() => {
    first = run_command("night --limit 6m --out queue")
    expect run_command("night --out queue") == CommandResult {
      exit_code: 3,
      stderr: "blocks: couldn't create queue: --out needs a new or empty folder\n",
    }

    expect read_file("queue/report.txt") == first.stdout
  })
}

test "bad input is explained, and nothing is written" with scenarios {
  with_tool(() => {
    write_file("bad", "point A 01:00:00 -30:00:00\nexpose\n")
    expect run_command("bad --out queue") == CommandResult {
      exit_code: 2,
      stderr: "blocks: bad:2: no 'filter' line comes before this exposure\n",
    }

    expect run_command("x --out queue")
      == CommandResult { exit_code: 2, stderr: "blocks: \"x\": no such file or folder\n" }
    expect run_command("night --limit 0s --out queue").exit_code == 2
    expect read_file("queue/report.txt") is none
  })
}

test "the observatory's overheads decide what fits" with scenarios {
  with_tool(() => {
    write_file("quick", "point 10\nframe slow 5\n")
    expect run_command("night --limit 6m --overheads quick").exit_code == 0
    expect run_command("night --overheads night").stderr.starts_with("blocks: night:1: expected")
  })
}

test "whatever fails, the folder has every block or none" with scenarios {
  with_tool(() => check_all_or_nothing("night --limit 12m --out queue"))
}

test "two runs at once don't mix their blocks" with scenarios {
  with_tool(() => check_concurrent("night --limit 12m --out queue", "night --out queue", busy: [
    "busy",
  ]))
}
