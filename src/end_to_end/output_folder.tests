// Saving to --out: which folders are accepted, who may use them, and what a crash leaves.
import file_details
import server/scenarios {
  CommandResult, check_all_or_nothing, check_concurrent, main_host, read_file, run_command,
}
import ../conversion
import ../main { report_from, short_night, with_script }
import ../samples { preamble }
import ../timing { Overheads }

test "every ready block is saved whole, under its own name" with scenarios {
  with_script(short_night, () => {
    script = read_file("night.obs") else panic("the test wrote it")
    converted = conversion.convert(script, 6m, Overheads {})
    expect converted.files.map(file => file.name)
      == ["block-001.obs", "block-002.obs", "block-004.obs"]
    expect run_command("night.obs --limit 6m --out queue").stdout == converted.report
    for file in converted.files { expect read_file("queue/{file.name}") == file.text }
  })
}

test "a folder that holds another run's blocks is left alone" with scenarios {
  with_script(short_night, () => {
    first = run_command("night.obs --limit 6m --out queue")
    paths = [1, 2, 3, 4].map(number => "queue/block-00{number}.obs")
    blocks = paths.map(path => read_file(path))
    expect run_command("night.obs --out queue") == CommandResult {
      exit_code: 3,
      stderr: "blocks: couldn't create queue: --out needs a new or empty folder of your own\n",
    }

    expect read_file("queue/report.txt") == first.stdout
    expect paths.map(path => read_file(path)) == blocks
  })
}

fn make_folder(name: Str) {
  main_host().edit_disk(disk => { disk.folders[name] = true })
}

fn make_link(target: Path, at: Path) {
  main_host().edit_disk(disk => {
    with Fs, Disk, FileInfo, FileControl = edit disk { file_details.make_symlink(target, at) }
  })
}

test "a link to an empty folder is followed, and one to a full folder is refused" with scenarios {
  with_script(short_night, () => {
    make_folder("queue")
    make_link("queue", "tonight")
    out = each("tonight", "tonight/")
    report = report_from("night.obs --out {out}")
    expect read_file("queue/report.txt") == report
    expect run_command("night.obs --limit 6m --out {out}").exit_code == 3
    expect read_file("queue/report.txt") == report
  })
}

data Access { group: Int, mode: Int }

fn set_access(path: Path, access: Access) {
  main_host().edit_disk(disk => {
    with Fs, Disk, FileInfo, FileControl = edit disk {
      file_details.chown(path, none, access.group)
      file_details.chmod(path, access.mode)
    }
  })
}

fn set_owner(path: Path, user: Int) {
  main_host().edit_disk(disk => {
    with Fs, Disk, FileInfo, FileControl = edit disk { file_details.chown(path, user, none) }
  })
}

fn access_to(path: Path) -> Access {
  main_host().edit_disk(disk => {
    with Fs, Disk, FileInfo, FileControl = edit disk {
      details = file_details.metadata(path, follow: true) else panic("it's missing")
      Access { group: details.group, mode: details.mode }
    }
  })
}

test "a scheduler that runs as another user can read the blocks" with scenarios {
  with_script(short_night, () => {
    _ = report_from("night.obs --out queue")
    expect access_to("queue").mode == 0o755
    expect access_to("queue/block-001.obs").mode == 0o644
  })
}

test "a folder that's shared with the scheduler's group stays shared" with scenarios {
  with_script(short_night, () => {
    shared_folder = Access { group: 50, mode: 0o2770 }
    make_folder("queue")
    set_access("queue", shared_folder)
    _ = report_from("night.obs --out queue")
    expect access_to("queue") == shared_folder
    expect access_to("queue/block-001.obs").group == 50
  })
}

type Digit = Int where 0 <= it <= 7

test "a run doesn't change who may use its folder" (
  group: u16,
  special: Digit,
  for_group: Digit,
  for_others: Digit,
) with scenarios {
  with_script(short_night, () => {
    access = Access { group, mode: special * 0o1000 + 0o700 + for_group * 0o10 + for_others }
    make_folder("queue")
    set_access("queue", access)
    _ = report_from("night.obs --out queue")
    expect access_to("queue") == access

    passes_on_group = access.mode & 0o2000 != 0
    for name in ["block-001.obs", "report.txt"] {
      expect access_to("queue/{name}").group == if passes_on_group { access.group } else { 0 }
    }
  })
}

test "a group that can't be kept is warned of, and the blocks stay" with scenarios {
  with_script(short_night, () => {
    make_folder("queue")
    set_access("queue", Access { group: 50, mode: 0o770 })
    set_owner("queue", 7)
    main_host().edit_disk(disk => { disk.user = 7 })
    ran = run_command("night.obs --out queue")
    expect ran.exit_code == 0 and read_file("queue/report.txt") == ran.stdout
    expect ran.stderr.contains("permissions weren't kept")
    expect access_to("queue") == Access { group: 0, mode: 0o750 }
  })
}

test "another user's empty folder is refused, with the reason" with scenarios {
  with_script(short_night, () => {
    make_folder("queue")
    set_owner("queue", 7)
    expect run_command("night.obs --out queue") == CommandResult {
      exit_code: 3,
      stderr: "blocks: couldn't create queue: --out needs a new or empty folder of your own\n",
    }
  })
}

test "whatever fails, the folder has every block or none" with scenarios {
  with_script(short_night, () => check_all_or_nothing("night.obs --limit 12m --out queue"))
}

test "whatever fails, a folder that was there has every block or none" with scenarios {
  with_script(short_night, () => {
    make_folder("queue")
    check_all_or_nothing("night.obs --limit 12m --out queue")
  })
}

test "whatever fails, calibration blocks appear at once with the rest" with scenarios {
  with_script("{preamble}; bias; flat; expose", () => {
    check_all_or_nothing("night.obs --share bias,flat --out queue")
  })
}

test "two runs at once don't mix their blocks" with scenarios {
  with_script(short_night, () => {
    check_concurrent("night.obs --limit 12m --out queue", "night.obs --out queue", busy: ["busy"])
  })
}
