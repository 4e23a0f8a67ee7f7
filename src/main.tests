// These tests run the real main on a simulated machine.
import tasks
import server/scenarios { CommandResult, run_command, start_command, write_file }
import ./allocation { Allocation }
import ./samples { day, day_json, two_fields_json }

const monday_json: [u8] = embed "../examples/monday.json"
const tuesday_json: [u8] = embed "../examples/tuesday.json"
const empty_line_json: [u8] = embed "../examples/empty_line.json"

fn with_tool(scene: fn()) {
  scenarios.run(
    main,
    autostart: false,
    files: [
      ("day.json", day_json),
      ("two.json", two_fields_json),
      ("monday.json", monday_json),
      ("tuesday.json", tuesday_json),
      ("empty.json", empty_line_json),
    ],
    scene,
  )
}

const two_fields_statement = """
  Owner        sales
  Ann          1,130
    East / E1    890
    East / E2      0
    West / W1    240
  Bo             720
    West / W1    720

  Field  produced  fuel  sales
  East        990   100    890
    E1        990   100    890
    E2          0     0      0
  West        960     0    960
    W1        960     0    960

  Junction     in  fuel    out
  Shore     1,850     0  1,850
  Booster     990   100    890

  Measurement            measured  uncertainty  allocated  change
  East (field meters)       1,000           10        990     -10
  East / E1 (well test)       900           81        990      90  suspect
  West / W1 (well test)     1,000           20        960     -40  suspect

  """

test "prints a statement from a file or from standard input" with scenarios {
  with_tool(() => {
    expected = CommandResult { stdout: two_fields_statement }
    expect run_command("two.json") == expected
    expect run_command("", input: two_fields_json.utf8_lossy()) == expected
  })
}

const readme: [u8] = embed "../README.md"

test "README.md shows the period that it runs, and just what that prints" {
  expect readme.contains("```json\n{two_fields_json.utf8_lossy()}```")
  expect readme.contains("```text\n{two_fields_statement}```")
}

test "each product has its own column, and owners have only the saleable ones" with scenarios {
  with_tool(() => {
    lines = run_command("day.json").stdout.lines().map(line => line.words().list().join(" "))
    expect lines[0] == "Owner sales gas liquids" and lines.has("Dunlin 1,938,863 140,485")
    expect lines.has("Field produced fuel sales gas liquids vent")
    expect lines.has("Cedar 2,890,465 0 2,585,151 187,314 118,000")
  })
}

test "--json prints the whole allocation" with scenarios {
  with_tool(() => {
    printed = run_command("--json day.json").stdout
    expect json.decode_strict<Allocation>(printed) == allocate(day())
  })
}

test "a period that's refused prints only the reason" with scenarios {
  (good, bad, message) = each(
    (`"fuel"`, `"feul"`, `"junctions[0]": line 6: feul isn't allowed here. Did you mean fuel?`),
    (`"Bo": 75`, `"Bo": 70`, `field "West": the owners' shares add up to 95%, and not to 100%`),
    (
      `"flows_to": "Booster"`,
      `"flows_to": "Shore"`,
      `junction "Booster": it burned fuel, but the readings show no gas reaching it`,
    ),
  )
  with_tool(() => {
    expect run_command("", input: two_fields_json.utf8_lossy().replace(good, bad))
      == CommandResult { exit_code: 1, stderr: "pipeshare: {message}\n" }
  })
}

fn with_exemption(value: Str) -> Text {
  two_fields_json.utf8_lossy()
    .replace(`"name": "West",`, "\"name\": \"West\", \"fuel_exempt\": {value},")
}

test "fuel_exempt is true or false, and changes nothing for a field that passes no compressor"
    with scenarios {
  with_tool(() => {
    expect run_command("", input: with_exemption(each("true", "false")))
      == CommandResult { stdout: two_fields_statement }
  })
}

test "a fuel_exempt that isn't true or false is refused by name" with scenarios {
  value = each(`"yes"`, `"true"`, "1", "0", "null", "[]", `{}`)
  with_tool(() => {
    run = run_command("", input: with_exemption(value))
    expect run.exit_code == 1 and run.stdout == "" and run.stderr.contains("fields[1].fuel_exempt")
  })
}

test "a file that can't be read ends the tool with 2" with scenarios {
  with_tool(() => {
    expect run_command(each("x", "--opening x monday.json"))
      == CommandResult { exit_code: 2, stderr: "pipeshare: \"x\": no such file or folder\n" }
  })
}

const monday_output = """
  \{
    "junctions": \{"Shore": \{
      "inflows": \{"East": \{"gas": 1000}, "West": \{"gas": 1000}},
      "fuel": \{}, "outflow": \{"gas": 1600}, "opening": \{}, "closing": \{"gas": 400}
    }},
    "fields": \{
      "East": \{"total": SHARE, "wells": \{"E1": SHARE}},
      "West": \{"total": SHARE, "wells": \{"W1": SHARE}}
    },
    "owners": \{
      "Ann": \{"products": \{"sales": 1000}, "wells": [
        \{"field": "East", "well": "E1", "products": \{"sales": 800}},
        \{"field": "West", "well": "W1", "products": \{"sales": 200}}
      ]},
      "Bo": \{"products": \{"sales": 600}, "wells": [
        \{"field": "West", "well": "W1", "products": \{"sales": 600}}
      ]}
    },
    "adjustments": [
      \{"kind": "field_meters", "site": "East",
       "measured_kg": 1000, "uncertainty_kg": 10, "allocated_kg": 1000, "suspect": false},
      \{"kind": "well_test", "site": "East", "well": "E1",
       "measured_kg": 1000, "uncertainty_kg": 100, "allocated_kg": 1000, "suspect": false},
      \{"kind": "field_meters", "site": "West",
       "measured_kg": 1000, "uncertainty_kg": 50, "allocated_kg": 1000, "suspect": false},
      \{"kind": "well_test", "site": "West", "well": "W1",
       "measured_kg": 1000, "uncertainty_kg": 100, "allocated_kg": 1000, "suspect": false},
      \{"kind": "line_stock", "site": "Shore",
       "measured_kg": 400, "uncertainty_kg": 4, "allocated_kg": 400, "suspect": false}
    ],
    "closing_stock": [
      \{"field": "East", "well": "E1", "component": "gas", "kg": 200},
      \{"field": "West", "well": "W1", "component": "gas", "kg": 200}
    ],
    "left_out": []
  }
  """

const monday_share = `{"produced": {"gas": 1000}, "fuel": {}, "products": {"sales": {"gas": 800}}, `
  + `"opening": {}, "closing": {"gas": 200}}`

const tuesday_statement = """
  Owner        sales
  Ann          1,150
    East / E1  1,100
    West / W1     50
  Bo             150
    West / W1    150

  Field  produced  fuel  sales  opening  closing
  East      1,000     0  1,100      200      100
    E1      1,000     0  1,100      200      100
  West          0     0    200      200        0
    W1          0     0    200      200        0

  Junction     in  fuel    out  opening  closing
  Shore     1,000     0  1,300      400      100

  Measurement            measured  uncertainty  allocated  change
  East (field meters)       1,000           10      1,000       0
  East / E1 (well test)     1,000          100      1,000       0
  West (field meters)           0            0          0       0
  Shore (line stock)          100            1        100       0

  """

test "one period's JSON opens the next" with scenarios {
  with_tool(() => {
    monday = run_command("--json --opening empty.json monday.json")
    expected = json.pretty(monday_output.replace("SHARE", monday_share)) + "\n"
    expect monday == CommandResult { stdout: expected }
    write_file("last.json", monday.stdout)
    expect run_command("--opening last.json", input: tuesday_json.utf8_lossy())
      == CommandResult { stdout: tuesday_statement }
  })
}

test "a stock reading and --opening have to come together" with scenarios {
  (args, reason) = each(
    ("monday.json", "it has a `stock` reading, but no opening stock was given"),
    ("--opening empty.json two.json", "an opening stock was given, but it has no `stock` reading"),
  )
  with_tool(() => {
    expect run_command(args)
      == CommandResult { exit_code: 1, stderr: "pipeshare: terminal \"Shore\": {reason}\n" }
  })
}

test "an opening file that makes no sense is refused" with scenarios {
  (good, bad, reason) = each(
    (`"E1"`, `"E9"`, `well "E9", component "gas": the period has no such well`),
    (`closing_stock`, `left_out`, "closing_stock"),
    (`100`, `-1`, "closing_stock[0].kg"),
    (`100`, `1000000000001`, "more than a billion tonnes"),
    (`100`, `100, "unit": "t"`, "the name at column 83 isn't allowed here"),
    (`]}`, `], "closing_stock": []}`, "closing_stock"),
    (`]}`, "", "must be JSON, but ends too soon"),
  )
  opening = `{"closing_stock": [{"field": "East", "well": "E1", "component": "gas", "kg": 100}]}`
  with_tool(() => {
    write_file("last.json", opening.replace(good, bad))
    run = run_command("--opening last.json monday.json")
    expect run.exit_code == 1 and run.stdout == ""
    expect run.stderr.starts_with("pipeshare: opening stock") and run.stderr.contains(reason)
  })
}

test "a reader that goes away ends the tool with 141" with scenarios {
  with_tool(() => {
    process = start_command("day.json")
    process.close_output()
    expect process.wait_for_exit(1m) == 141
  })
}

// Changes one byte of a valid period, or cuts it off there.
test "damaged input is refused or allocated, with no hang or panic" (position: u16, new_byte: u8?) {
  var input = copy day_json
  index = Int(position) % input.size
  if new_byte is some(byte) { input[index] = byte } else { input.truncate(index) }
  _ = tasks.isolated(limits: tasks.Limits { cpu: :total(1s), memory: 1 << 28 }, () => {
    period = json.decode_strict<Period>(input) catch _ { return 0 }
    statement(period, allocate(period) catch _ { return 0 }).size
  })
}
