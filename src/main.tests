// These tests run the real main on a simulated machine.
import server/scenarios { CommandResult, read_file, run_command }

const haunted = """
  door: Landing, Hall
  door: Hall, Nursery
  03:12:16, Tom, Nursery
  03:12:05, Aunt Maud, Landing
  """

fn with_tool(scene: fn()) {
  scenarios.run(main, autostart: false, files: [("haunted", haunted)], scene)
}

test "reads a file or standard input" with scenarios {
  with_tool(() => {
    expect run_command("haunted").stdout.starts_with("<svg ")
    expect run_command("haunted --as story").stdout
      .contains("Nursery. 11 seconds later, via the extra room.")
    expect run_command("-", input: haunted) == run_command("haunted")
  })
}

test "says what's wrong with the input" with scenarios {
  with_tool(() => {
    expect run_command("-", input: "door: A, B\n9:00, Maud, C") == CommandResult {
      exit_code: 1,
      stderr: "toast: line 2: no floor or door mentions this room\n",
    }

    expect run_command("-", input: [255])
      == CommandResult { exit_code: 1, stderr: "toast: the account isn't UTF-8 text\n" }
    expect run_command("x")
      == CommandResult { exit_code: 2, stderr: "toast: \"x\": no such file or folder\n" }
  })
}

test "an invented account can be saved and read back" with scenarios {
  with_tool(() => {
    expect run_command("--seed 7 --as account --out saved") == CommandResult {}
    expect run_command("saved") == run_command("--seed 7")
    expect run_command("--innocent --as story").stdout.contains("doors explain everything")
  })
}

test "refuses options that make no sense, and leaves the account alone" with scenarios {
  with_tool(() => {
    expect run_command(each("--rooms 1", "haunted --seed 7", "haunted --out haunted")).exit_code
      == 2
    expect run_command("haunted --out nowhere/poster.svg").exit_code == 3
    expect read_file("haunted") == haunted
  })
}

test "with no arguments, it invents a household and says how to get it again" with scenarios {
  with_tool(() => {
    first = run_command("")
    option = first.stderr.trim().trim_prefix("toast: inventing a household with ")
    expect run_command(option) == CommandResult { stdout: first.stdout }
  })
}

test "refuses to invent more rooms than memory holds" with scenarios {
  with_tool(() => {
    expect run_command("--rooms {each(1001, 922_337_203_685_477_580)}").exit_code == 2
  })
}

test "won't overwrite an account that came by standard input" with scenarios {
  with_tool(() => {
    expect run_command("- --out haunted", input: haunted)
      == CommandResult { exit_code: 2, stderr: "toast: --out would overwrite the account\n" }
    expect run_command("- --out haunted --as account", input: haunted) == CommandResult {}
    expect read_file("haunted") == haunted
  })
}
