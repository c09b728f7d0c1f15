// These tests run the real main on a simulated machine. So do those in end_to_end/, which has a
// file for each subject and uses the helpers here.
import server/scenarios { read_file, run_command }
import ./samples { preamble, preamble_with, script_text }

// Runs the scene on a machine that has these commands in night.obs.
pub fn with_script(commands: Str, scene: fn()) {
  scenarios.run(main, autostart: false, files: [("night.obs", script_text(commands))], scene)
}

// This fits in one block by default. A limit of 6m gives four, and the third is withheld.
pub const short_night = "{preamble}; expose 3; inseparable; expose 3; end; filter R; expose"

// Returns the report of a run in which every block is ready.
pub fn report_from(arguments: Str) -> Text {
  ran = run_command(arguments)
  expect ran.exit_code == 0 and ran.stderr == ""
  ran.stdout
}

// Returns the commands of a file on one line, without their comments.
pub fn commands_in(path: Str) -> Text {
  text = read_file(path) else panic("the run wrote no such file")
  text.lines()[1..].map(line => line.cut_text("  # line ").0).join("; ")
}

const readme: Str = embed "../README.md"
const galaxy: Str = embed "../examples/galaxy.obs"

test "README.md shows its example's script, report and block" with scenarios {
  with_script(galaxy, () => {
    report = report_from("night.obs --limit 30m --out queue")
    block = read_file("queue/block-002.obs") else panic("the run wrote no second block")
    for text in [galaxy, report, block] { expect readme.contains("```\n{text}```") }
  })
}

test "writes the blocks that fit, and reports the one that doesn't" with scenarios {
  with_script(short_night, () => {
    ran = run_command("night.obs --limit 6m --out queue")
    expect ran.exit_code == 1 and ran.stderr == ""
    expect ran.stdout.starts_with("7 science exposures in 4 blocks: 3 ready, 1 withheld.")
    expect ran.stdout.contains(
      "Block 3 is 0:01:49 over the limit: exposures 4-6, inseparable on lines 7-9."
    )
    expect read_file("queue/report.txt") == ran.stdout
    expect read_file("queue/block-003.obs") is none
    expect read_file("queue/block-004.obs") == """
      # Block 4 of 4, which takes 0:03:29.
      point A 01:00:00 -30:00:00
      filter R
      binning 1x1
      readout slow
      exptime 100
      expose 1  # line 11, exposure 7

      """
  })
}

test "the report is the same without --out" with scenarios {
  with_script(short_night, () => {
    preview = run_command("night.obs")
    expect preview.exit_code == 0
    expect run_command("night.obs --out queue") == preview
  })
}

test "the limit is an hour by default" with scenarios {
  with_script(short_night, () => {
    expect report_from("night.obs") == report_from("night.obs --limit 60m")
  })
}

test "a block may take exactly the limit, and times keep their fractions" with scenarios {
  commands = "{preamble_with(exptime: 60)}; exptime 20.25; expose 5"
  with_script(commands, () => {
    expect report_from("night.obs --limit 280s") == """
      5 science exposures in 2 blocks: 2 ready, 0 withheld. The limit is 0:04:40.

      Blocks
        Block  Status  Exposures  Total       Science     Calibration  Setup    Waits
        1      ready   1-4        0:04:40     0:03:21     0:00:00      0:01:19  0:00:00
        2      ready   5          0:02:09.25  0:00:50.25  0:00:00      0:01:19  0:00:00

      Overhead
                         Total       Science     Calibration  Setup    Waits
        Original script  0:05:30.25  0:04:11.25  0:00:00      0:01:19  0:00:00
        Ready blocks     0:06:49.25  0:04:11.25  0:00:00      0:02:38  0:00:00
        Added setup and calibration: 0:01:19.

      Calibrations that the script lacks
        The script takes none at all, so its blocks have none.

      Lost timing
        Line 7: exposure 5 followed 4 at once, but is now the first in block 2.

      """
  })
}
