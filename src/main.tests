// These tests run the real main on a simulated machine.
import server/scenarios { CommandResult, read_file, read_file_bytes, run_command, write_file }

const haunted = """
  door: Landing, Hall
  door: Hall, Nursery
  03:12:16, Tom, Nursery
  03:12:05, Aunt Maud, Landing
  """

fn with_tool(scene: fn()) {
  scenarios.run(main, autostart: false, files: [("haunted", haunted)], scene)
}

// Reading an account

test "reads a file or standard input" with scenarios {
  with_tool(() => {
    expect run_command("haunted").stdout.starts_with("<svg ")
    expect run_command("haunted --as story").stdout
      .contains("Nursery. 11 seconds later, via the extra room.")
    expect run_command("-", input: haunted) == run_command("haunted")
  })
}

test "says what's wrong with the input" with scenarios {
  with_tool(() => {
    expect run_command("-", input: "door: A, B\n9:00, Maud, C") == CommandResult {
      exit_code: 1,
      stderr: "toast: line 2: no floor or door mentions the room 'C'\n",
    }

    expect run_command("-", input: [255])
      == CommandResult { exit_code: 1, stderr: "toast: the account isn't UTF-8 text\n" }
    expect run_command("x")
      == CommandResult { exit_code: 2, stderr: "toast: \"x\": no such file or folder\n" }
  })
}

test "a remark at the end of a line is ignored" with scenarios {
  remarked = """
    door: Kitchen, Hall # the green one, which sticks
    door: Hall, Flat #2, 30s #
    floor 0: Kitchen, Hall, Flat #2 # all of it
    03:12:00, Maud, Kitchen # half asleep
    03:12:50, Tom, Flat #2
    """

  story = """
    Day 1
      No. 1. 03:12:00, Maud, Kitchen. Enter the smell.
      No. 2. 03:12:50, Tom, Flat #2. 50 seconds later, via Hall.
    The known doors explain everything.

    """

  with_tool(() => {
    expect run_command("- --as story", input: remarked) == CommandResult { stdout: story }
  })
}

test "a misspelled room in a door's line is refused, by line and name" with scenarios {
  with_tool(() => {
    log = "03:12:00, Maud, Kitchen\n03:13:00, Tom, Hall\n"
    expect run_command("- --as story", input: "floor 0: Kitchen, Hall\ndoor: Kitchen, Hlal\n" + log)
      == CommandResult { exit_code: 1, stderr: "toast: line 2: no floor lists the room 'Hlal'\n" }
  })
}

test "a misspelled room in a sighting is refused, by line and name" with scenarios {
  with_tool(() => {
    log = "03:12:00, Maud, Kitchen\n03:13:00, Tom, Hlal\n"
    expect run_command("- --as story", input: "door: Kitchen, Hall\n" + log) == CommandResult {
      exit_code: 1,
      stderr: "toast: line 3: no floor or door mentions the room 'Hlal'\n",
    }
  })
}

test "a pasted name may have a mark of direction, but no override" with scenarios {
  log =
    "door: Kitchen, Hall\n03:12:00, Maud, Hall\u{200f}\n03:12:20, \u{200e}Maud, Kit\u{61c}chen\n"
  story = """
    Day 1
      No. 1. 03:12:00, Maud, Hall. Enter the smell.
      No. 2. 03:12:20, Maud, Kitchen. 20 seconds later, by the door.
    The known doors explain everything.

    """

  with_tool(() => {
    expect run_command("- --as story", input: log) == CommandResult { stdout: story }
    expect run_command("- --as story", input: "door: Kitchen, Hall\n03:12, Maud, Hall\u{202e}\n")
      == CommandResult {
        exit_code: 1,
        stderr: "toast: line 2: a name is blank, or has a control character\n",
      }
  })
}

// Inventing a household

test "with no arguments, it invents a household and says how to get it again" with scenarios {
  with_tool(() => {
    first = run_command("")
    option = first.stderr.trim().trim_prefix("toast: inventing a household with ")
    expect run_command(option) == CommandResult { stdout: first.stdout }
  })
}

test "an invented account can be saved and read back" with scenarios {
  with_tool(() => {
    expect run_command("--seed 7 --as account --out saved") == CommandResult {}
    expect run_command("saved") == run_command("--seed 7")
    expect run_command("--innocent --as story").stdout.contains("doors explain everything")
  })
}

test "a seed invents the account that it always has" with scenarios {
  invented = """
    # Invented from seed 7.
    house: 29 Butterwick Square
    floor 0: Hall, Kitchen
    door: Hall, Kitchen, 19s
    floor 1: Landing
    door: Hall, Landing, 44s
    1911-05-29 01:24:04, Cousin Ottilie, Hall
    1911-05-29 01:25:09, Colonel Bunce, Landing
    1911-05-29 01:26:15, Colonel Bunce, Kitchen
    1911-06-01 03:28:14, Grandmother Pym, Landing
    1911-06-01 03:29:12, Grandmother Pym, Hall

    """

  with_tool(() => {
    expect run_command("--seed 7 --rooms 3 --innocent --as account")
      == CommandResult { stdout: invented }
  })
}

test "--spread works with the other options, and invents the same account" with scenarios {
  is_innocent = each(false, true)
  options = "--seed 7 --rooms 5" + if is_innocent { " --innocent" } else { "" }
  with_tool(() => {
    expect run_command("{options} --spread --as account -o saved") == CommandResult {}
    expect read_file("saved") == run_command("{options} --as account").stdout
    expect run_command("saved --spread") == run_command("{options} --spread")
    story = run_command("{options} --spread --as story").stdout
    expect story.contains("From No. 1, ") and story.contains("an extra room") != is_innocent
  })
}

test "refuses to invent a house of one room, or to invent one for a FILE" with scenarios {
  with_tool(() => {
    expect run_command(each("--rooms 1", "haunted --seed 7")).exit_code == 2
    expect read_file("haunted") == haunted
  })
}

test "refuses to invent more rooms than memory holds" with scenarios {
  with_tool(() => {
    expect run_command("--rooms {each(1001, 922_337_203_685_477_580)}").exit_code == 2
  })
}

// Fitting the poster to --paper

const two_rooms = "door: Kitchen, Hall\n07:00:00, Cook, Kitchen\n07:00:05, Tom, Hall\n"

test "--paper saves a sheet of that size" with scenarios {
  (options, size) = each(
    ("- --paper A1", `width="594mm" height="841mm"`),
    ("- --paper 500x1000", `width="500mm" height="1000mm"`),
    ("--seed 7 --spread --paper a0", `width="841mm" height="1189mm"`),
  )

  with_tool(() => {
    expect run_command("{options} -o sheet.svg", input: two_rooms) == CommandResult {}
    expect read_file("sheet.svg") is some(svg) and svg.lines()[0].contains(size)
  })
}

test "a bad size is a bad option, whatever is being made" with scenarios {
  (size, kind) = (each("foolscap", "1000x5001"), each(Output.all))
  with_tool(() => {
    expect run_command("- --paper {size} --as {kind}", input: two_rooms) == CommandResult {
      exit_code: 2,
      stderr: "toast: --paper must be A0, A1 or WIDTHxHEIGHT in whole millimeters, "
        + "each from 100 to 5000 (see --help)\n",
    }
  })
}

test "--paper makes no difference to a story or an account" with scenarios {
  options = "{each("haunted", "--seed 7 --spread")} --as {each("story", "account")}"
  with_tool(() => {
    expect run_command("{options} --paper {each("A0", "100x100")}")
      == CommandResult { stdout: run_command(options).stdout }
  })
}

test "paper that would make the lettering tiny is refused, and nothing is saved" with scenarios {
  // The page is 1605 by 4013 pixels, and its smallest lettering is 21.
  with_tool(() => {
    write_file("sheet.svg", "earlier")
    expect run_command("--seed 7 --spread --paper {each("100x100", "172x403")} -o sheet.svg")
      == CommandResult {
        exit_code: 2,
        stderr: "toast: --paper is too small: to keep its lettering to 2 mm or more, "
          + "this poster needs 173x403 or larger\n",
      }

    expect read_file("sheet.svg") == "earlier"
    expect run_command("--seed 7 --spread --paper 173x403 -o sheet.svg") == CommandResult {}
  })
}

// Saving with --out. protection.tests has more on which files are accounts.

// Saving over a log.txt with these contents is refused, and leaves it as it was. `notices` is the
// number of lines that come before the refusal.
fn expect_spared(contents: [u8], options: Str, input: Str = "", notices: Size = 0) {
  write_file("log.txt", contents)
  refusal = run_command("{options} -o log.txt", input: input)
  expect refusal.exit_code == 2 and refusal.stdout == ""
  expect refusal.stderr.split('\n').list()[notices..]
    == ["toast: --out is an account, so it was left as it is", ""]
  expect read_file_bytes("log.txt") == contents
}

const is_input = CommandResult {
  exit_code: 2,
  stderr: "toast: --out would overwrite the account\n",
}

test "won't overwrite the FILE, even with its own account" with scenarios {
  with_tool(() => {
    expect run_command("haunted --out haunted --as {each(Output.all)}") == is_input
    expect read_file("haunted") == haunted
  })
}

test "won't overwrite an account that came by standard input" with scenarios {
  with_tool(() => {
    expect run_command("- --out haunted", input: haunted) == is_input
    expect run_command("- --out haunted --as account", input: haunted) == CommandResult {}
    expect read_file("haunted") == haunted
  })
}

test "won't overwrite sightings alone if they came by standard input" with scenarios {
  sightings = "03:12, Maud, Kitchen\n03:13, Tom, Hall\n"
  with_tool(() => {
    write_file("log.txt", sightings)
    expect run_command("- -o log.txt", input: sightings) == is_input
    expect read_file("log.txt") == sightings
  })
}

const calm = "door: Kitchen, Hall\n03:12:00, Maud, Kitchen\n03:12:30, Tom, Hall\n"

const calm_story = """
  Day 1
    No. 1. 03:12:00, Maud, Kitchen. Enter the smell.
    No. 2. 03:12:30, Tom, Hall. 30 seconds later, by the door.
  The known doors explain everything.

  """

test "won't overwrite a log when the FILE is forgotten" with scenarios {
  with_tool(() => {
    expect_spared(calm, "", notices: 1)
    expect run_command("log.txt --as story") == CommandResult { stdout: calm_story }
  })
}

test "won't overwrite a log with a poster on paper" with scenarios {
  with_tool(() => {
    expect_spared(calm, "--seed 7 --paper A0")
    expect run_command("log.txt --paper A0 --as story") == CommandResult { stdout: calm_story }
  })
}

test "won't overwrite a log that has a typo" with scenarios {
  option = each("", "--spread")
  with_tool(() => {
    expect_spared(calm.replace("Tom, Hall", "Tom, Hlal"), option, notices: 1)
    expect run_command("log.txt {option} --as story") == CommandResult {
      exit_code: 1,
      stderr: "toast: line 3: no floor or door mentions the room 'Hlal'\n",
    }
  })
}

test "won't overwrite a log whose only door has a mistake" with scenarios {
  with_tool(() => expect_spared("Door: Kitchen Hall\n03:12:00, Maud, Kitchen\n", "--seed 1"))
}

test "won't overwrite a log in an older encoding" with scenarios {
  converted = "door: Кухня, Ванна\n03:12, Оля, Кухня\n"
  (kitchen, bathroom): (List<u8>, List<u8>) =
    ([0xca, 0xf3, 0xf5, 0xed, 0xff], [0xc2, 0xe0, 0xed, 0xed, 0xe0])
  cp1251 = concat([
    "door: ",
    kitchen,
    ", ",
    bathroom,
    "\n03:12, ",
    [0xce, 0xeb, 0xff],
    ", ",
    kitchen,
    "\n",
  ])
  with_tool(() => expect_spared(cp1251, "-", input: converted))
}

test "a poster or a story replaces just the files with no line for a door or a floor"
    with scenarios {
  // Cut short at each byte, this is by turns an account, a mistake and not even UTF-8.
  whole = "\u{feff}# Ours\r\nfloor 0: Hall # cold\n3:12, Zoë, Hall"
  (source, kind) = (each("--seed 1 --rooms 2", "haunted", "-"), each("poster", "story", "account"))
  with_tool(() => {
    output = run_command("{source} --as {kind}", input: haunted).stdout
    for size in 0..=whole.size {
      write_file("old", whole.bytes[..size])
      has_floor = whole.bytes[..size].contains("floor 0:")
      expect has_floor or run_command("old --as story").exit_code != 0
      saving = run_command("{source} --as {kind} -o old", input: haunted)
      if has_floor and kind != "account" {
        expect saving.exit_code == 2 and read_file_bytes("old") == whole.bytes[..size]
      } else {
        expect saving == CommandResult {} and read_file("old") == output
      }
    }
  })
}

test "a file that can't be read may be an account, so it isn't replaced" with scenarios {
  with_tool(() => {
    scenarios.main_host().edit_disk(disk => { disk.fixed_mode = 0o300 })
    expect run_command("--seed 1 -o haunted").exit_code == 3
    expect read_file("haunted") == haunted
    expect run_command("--seed 1 -o haunted --as account") == CommandResult {}
  })
}

test "exits with 3 if the output's folder is missing" with scenarios {
  with_tool(() => {
    failure = run_command("haunted --out nowhere/poster.svg")
    expect failure.exit_code == 3 and failure.stdout == "" and failure.stderr.contains("nowhere")
    expect read_file("haunted") == haunted
  })
}
