// These tests run the real main on a simulated machine.
import server/scenarios { CommandResult, read_file, run_command, write_file }
import ./samples { forest_json }

const header = "time,air,soil,rain\n"
const first = "2027-01-15T08:00,1.25,3.5,0\n"
const later = "2027-01-15T08:40,1.50,3.7,4\n"
const damaged = "{header}{first}2027-01-15T08:10,1.35,3.{later}\0\0\02027-01-15T08:50,1.75,3.8,1"

const gap_list = """
  air: 2 missing between 2027-01-15T08:10:00 and 2027-01-15T08:40:00
  soil: 3 missing between 2027-01-15T08:00:00 and 2027-01-15T08:40:00
  rain: 3 missing between 2027-01-15T08:00:00 and 2027-01-15T08:40:00
  rain: 1 missing since 2027-01-15T08:40:00

  """

fn with_log(log: [u8], scene: fn()) {
  files: [(Str, [u8])] = [("forest.json", forest_json), ("data/log", log)]
  scenarios.run(main, autostart: false, files: files, scene)
}

test "gaps lists what will be missing, and changes nothing" with scenarios {
  with_log(damaged, () => {
    expect run_command("gaps forest.json data/log") == CommandResult { stdout: gap_list }
    expect read_file("data/log") == damaged

    write_file("data/log", first)
    expect run_command("gaps forest.json data/log").stdout
      == "air: no gaps\nsoil: no gaps\nrain: no gaps\n"
  })
}

test "a mistake in the command or the description exits with 2" with scenarios {
  with_log(damaged, () => {
    result = run_command(each("", "gaps forest.json", "gaps none.json data/log", "gaps data/log x"))
    expect result.exit_code == 2 and result.stdout == "" and result.stderr != ""
  })
}

test "gaps fails if there's no log" with scenarios {
  with_log("", () => {
    expect run_command("gaps forest.json data/x")
      == CommandResult { exit_code: 1, stderr: "logmend: \"data/x\": no such file or folder\n" }
  })
}
