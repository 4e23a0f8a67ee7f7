// These tests run the real main on a simulated machine.
import tasks
import server/scenarios { CommandResult, run_command, start_command }
import ./allocation { Allocation }
import ./samples { day, day_json, two_fields_json }

fn with_tool(scene: fn()) {
  scenarios.run(
    main,
    autostart: false,
    files: [("day.json", day_json), ("two.json", two_fields_json)],
    scene,
  )
}

const two_fields_statement = """
  Owner        sales
  Ann          1,130
    East / E1    890
    East / E2      0
    West / W1    240
  Bo             720
    West / W1    720

  Field  produced  fuel  sales
  East        990   100    890
    E1        990   100    890
    E2          0     0      0
  West        960     0    960
    W1        960     0    960

  Junction     in  fuel    out
  Shore     1,850     0  1,850
  Booster     990   100    890

  Measurement            measured  uncertainty  allocated  change
  East (field meters)       1,000           10        990     -10
  East / E1 (well test)       900           81        990      90  suspect
  West / W1 (well test)     1,000           20        960     -40  suspect

  """

test "prints a statement from a file or from standard input" with scenarios {
  with_tool(() => {
    expected = CommandResult { stdout: two_fields_statement }
    expect run_command("two.json") == expected
    expect run_command("", input: two_fields_json.utf8_lossy()) == expected
  })
}

test "each product has its own column, and owners have only the saleable ones" with scenarios {
  with_tool(() => {
    lines = run_command("day.json").stdout.lines().map(line => line.words().list().join(" "))
    expect lines[0] == "Owner sales gas liquids" and lines.has("Dunlin 1,938,863 140,485")
    expect lines.has("Field produced fuel sales gas liquids vent")
    expect lines.has("Cedar 2,890,465 0 2,585,151 187,314 118,000")
  })
}

test "--json prints the whole allocation" with scenarios {
  with_tool(() => {
    printed = run_command("--json day.json").stdout
    expect json.decode_strict<Allocation>(printed) == allocate(day())
  })
}

test "a period that's refused prints only the reason" with scenarios {
  (good, bad, message) = each(
    (`"fuel"`, `"feul"`, `"junctions[0]": line 6: feul isn't allowed here. Did you mean fuel?`),
    (`"Bo": 75`, `"Bo": 70`, `field "West": the owners' shares add up to 95%, and not to 100%`),
    (
      `"flows_to": "Booster"`,
      `"flows_to": "Shore"`,
      `junction "Booster": it burned fuel, but the readings show no gas reaching it`,
    ),
  )
  with_tool(() => {
    expect run_command("", input: two_fields_json.utf8_lossy().replace(good, bad))
      == CommandResult { exit_code: 1, stderr: "pipeshare: {message}\n" }
  })
}

test "a file that can't be read" with scenarios {
  with_tool(() => {
    expect run_command("x")
      == CommandResult { exit_code: 2, stderr: "pipeshare: \"x\": no such file or folder\n" }
  })
}

test "a reader that goes away ends the tool with 141" with scenarios {
  with_tool(() => {
    process = start_command("day.json")
    process.close_output()
    expect process.wait_for_exit(1m) == 141
  })
}

// Changes one byte of a valid period, or cuts it off there.
test "damaged input is refused or allocated, with no hang or panic" (position: u16, new_byte: u8?) {
  var input = copy day_json
  index = Int(position) % input.size
  if new_byte is some(byte) { input[index] = byte } else { input.truncate(index) }
  _ = tasks.isolated(limits: tasks.Limits { cpu: :total(1s), memory: 1 << 28 }, () => {
    period = json.decode_strict<Period>(input) catch _ { return 0 }
    statement(period, allocate(period) catch _ { return 0 }).size
  })
}
