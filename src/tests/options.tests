// The command line, and where it puts the save.
import server/scenarios { main_host, read_file_bytes, write_file }
import ./machine { file, on_machine, sitting, two_rides }

test "the save is under the home folder, and removing it starts over" with scenarios {
  on_machine(() => {
    fresh = sitting("", "")
    left = sitting(two_rides, "")
    expect sitting("", "") == left
    scenarios.remove_file("/home/ann/.local/share/lemonade/save")
    expect sitting("", "") == fresh
  })
}

test "--no-save reads and writes nothing" with scenarios {
  on_machine(() => {
    write_file("/home/ann/.local/share/lemonade/save", "hello")
    before = main_host().edit_disk(disk => copy disk.files)
    expect sitting("lllj 4", "--no-save").contains("[★]")
    expect main_host().edit_disk(disk => copy disk.files) == before
  })
}

test "the help gives both options, which can't be used together" with scenarios {
  on_machine(() => {
    help = scenarios.run_command("--help").stdout
    expect help.contains("--save FILE") and help.contains("--no-save")
    expect scenarios.run_command("--save {file} --no-save").exit_code == 2
    expect read_file_bytes(file) is none
  })
}
