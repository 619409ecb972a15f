// These tests run the real main on a simulated machine.
import json
import tasks
import server/scenarios { CommandResult, run_command, start_command }
import ./written_plan { campaign, limit, plan_from, safaricom, ten_parts }

const example: [u8] = embed "../examples/reminders.json"

fn with_tool(scene: fn()) {
  text = example.utf8() else panic("the example is text")
  scenarios.run(main, autostart: false, files: [("plan.json", text)], scene)
}

test "the example" with scenarios {
  expected = """
    Clinic visits: on time
      Messages      145,000 of 1 part each
      Finishes      Fri 2027-01-08 17:10:00 EAT
      Deadline      Fri 2027-01-08 19:00:00 EAT, with 145,000 sent and 0 left
      Held back by  Safaricom's limit of 200 parts a second
      Time spent    0:10:00 sending at 200 parts a second

    School fees: late
      Messages      350,000 of 3 parts each
      Finishes      Sat 2027-01-09 08:10:00 EAT
      Deadline      Sat 2027-01-09 08:00:00 EAT, with 310,000 sent and 40,000 left
      Held back by  Safaricom's limit of 300,000 parts an hour
      Time spent    12:00:00 waiting for quiet hours to end
                     1:45:00 waiting on the limit of 300,000 parts an hour
                     1:15:00 sending at 200 parts a second
                     0:10:00 queuing behind others at 200 parts a second

    """
  with_tool(() => {
    expect run_command("plan.json") == CommandResult { stdout: expected }
    expect run_command(each("", "-"), input: example) == CommandResult { stdout: expected }
  })
}

test "a campaign that doesn't finish, with a control character in its name" with scenarios {
  limits = [ten_parts, limit(10, "messages", "day")]
  input = plan_from("17:00", limits, [campaign("Slow\n", [safaricom(5000)])]).json()
  expected = """
    Slow\u{fffd}: no deadline
      Messages      5,000 of 1 part each
      Finishes      not by Sun 2028-01-09 17:00:00 EAT, with 3,670 sent and 1,330 left
      Held back by  Safaricom's limit of 10 messages a day
      Time spent    6221:53:53 waiting on the limit of 10 messages a day
                    2562:00:00 waiting for quiet hours to end
                       0:06:07 sending at 10 parts a second

    """
  with_tool(() => {
    expect run_command("", input: input) == CommandResult { stdout: expected }
  })
}

test "the example as JSON" with scenarios {
  with_tool(() => {
    report = json.parse(run_command("--json plan.json").stdout)
    expect report.at("campaigns").item(1).at("deadline").at("left").int() == 40_000
  })
}

test "the example's schedule" with scenarios {
  expected = """
    From                         To                           Carrier    Campaign       Messages  Rate
    Fri 2027-01-08 17:00:00 EAT  Fri 2027-01-08 17:10:00 EAT  Safaricom  Clinic visits   120,000  200 parts a second
    Fri 2027-01-08 17:00:00 EAT  Fri 2027-01-08 17:08:20 EAT  Airtel     Clinic visits    25,000  50 messages a second
    Fri 2027-01-08 17:08:20 EAT  Fri 2027-01-08 17:20:00 EAT  Airtel     School fees      35,000  50 messages a second
    Fri 2027-01-08 17:10:00 EAT  Fri 2027-01-08 17:25:00 EAT  Safaricom  School fees      60,000  200 parts a second
    Fri 2027-01-08 18:00:00 EAT  Fri 2027-01-08 18:25:00 EAT  Safaricom  School fees     100,000  200 parts a second
    Sat 2027-01-09 07:00:00 EAT  Sat 2027-01-09 07:25:00 EAT  Safaricom  School fees     100,000  200 parts a second
    Sat 2027-01-09 07:00:00 EAT  Sat 2027-01-09 07:05:00 EAT  Airtel     School fees      15,000  50 messages a second
    Sat 2027-01-09 08:00:00 EAT  Sat 2027-01-09 08:10:00 EAT  Safaricom  School fees      40,000  200 parts a second

    """
  with_tool(() => {
    expect run_command("--schedule plan.json").stdout
      == run_command("plan.json").stdout + "\n" + expected
    report = json.parse(run_command("--schedule --json plan.json").stdout)
    expect report.at("schedule").item(7).at("to").text() == "2027-01-09T08:10:00+03:00"
  })
}

test "the example's remedies come after the usual report" with scenarios {
  expected = """
    To get School fees on time, any one of these is enough:
      Go first      with priority 1
                    but then Clinic visits is late
      Shorten       to 2 parts each
      Raise limits  Safaricom's 300,000 parts an hour to 340,002
      Send fewer    group 1, on Safaricom, from 300,000 to 260,000

    """
  with_tool(() => {
    usual = each("plan.json", "--schedule plan.json")
    report = run_command(usual).stdout + "\n"
    expect run_command("--rescue 'School fees' {usual}")
      == CommandResult { stdout: report + expected }
    expect run_command("--rescue 'Clinic visits' {usual}").stdout
      == report + "Clinic visits is on time, and needs no remedy.\n"
  })
}

test "in JSON, the rescue is the last field" with scenarios {
  with_tool(() => {
    usual = each("--json plan.json", "--json --schedule plan.json")
    expect run_command("--rescue 'Clinic visits' {usual}").stdout
      == run_command(usual).stdout.trim_suffix("\n}\n")
        + ",\n  \"rescue\": \{\n    \"campaign\": \"Clinic visits\",\n    \"remedies\": []\n  }\n}\n"
  })
}

test "a plan with no campaigns" with scenarios {
  with_tool(() => {
    expect run_command("", input: plan_from("17:00", [ten_parts], []).json())
      == CommandResult { stdout: "There are no campaigns.\n" }
  })
}

test "each exit code" with scenarios {
  with_tool(() => {
    expect run_command("", input: plan_from("17:00", [], []).json()) == CommandResult {
      exit_code: 1,
      stderr: "finish-times: carriers[0].limits: needs a limit per second\n",
    }

    expect run_command("x")
      == CommandResult { exit_code: 2, stderr: "finish-times: \"x\": no such file or folder\n" }
    expect run_command("--help").stdout.contains("usage")
  })
}

test "a campaign that expires today is refused, and not dropped" with scenarios {
  campaigns = [
    campaign("Fees", [safaricom(6000)], due: "09"),
    campaign("Match", [safaricom(15_000)], due: "08", expires: true),
  ]
  input = plan_from("17:00", [ten_parts], campaigns).json()
  with_tool(() => {
    expect run_command("", input: input) == CommandResult {
      exit_code: 1,
      stderr: "finish-times: campaigns[1].deadline: "
        + "needs a time of day, such as 2027-01-08 17:00, since the campaign expires\n",
    }
  })
}

test "a deadline that the clocks repeat is refused" with scenarios {
  var written = plan_from("17:00", [ten_parts], [campaign("Diaspora", [safaricom(100)])])
  written.time_zone = "Europe/London"
  written.start = "2027-10-30 17:00"
  written.campaigns[0].deadline = "2027-10-31 01:30"
  with_tool(() => {
    expect run_command("", input: written.json()) == CommandResult {
      exit_code: 1,
      stderr: "finish-times: campaigns[0].deadline: "
        + "needs an offset from UTC, since the clocks skip or repeat that time\n",
    }
  })
}

test "a rescue needs a campaign with exactly that name, and a deadline" with scenarios {
  input = plan_from("17:00", [ten_parts], [campaign("Clinic", [safaricom(12_000)])]).json()
  with_tool(() => {
    name = each("Clinics", "clinic", "Clin", "")
    expect run_command("--rescue '{name}'", input: input) == CommandResult {
      exit_code: 2,
      stderr: "finish-times: --rescue: \"{name}\" isn't one of the campaigns\n",
    }

    expect run_command("--json --rescue Clinic", input: input) == CommandResult {
      exit_code: 2,
      stderr: "finish-times: --rescue: \"Clinic\" has no deadline\n",
    }
  })
}

test "damaged input is refused or forecast, without a crash or a hang" (
  position: u16,
  new_byte: u8?,
) {
  var input = copy example
  index = Int(position) % input.size
  if new_byte is some(byte) { input[index] = byte } else { input.truncate(index) }
  _ = tasks.isolated(limits: tasks.Limits { cpu: :total(1s), memory: 1 << 28 }, () => {
    given = plan.read(input) catch _ { return 0 }
    text_report.write(given, forecast.predict(given), true).size
  })
}

test "a reader that goes away ends the tool with 141" with scenarios {
  with_tool(() => {
    process = start_command("plan.json")
    process.close_output()
    expect process.wait_for_exit(1m) == 141
  })
}
