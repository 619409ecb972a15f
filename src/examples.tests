// Examples of hours, zones, texts and stuck messages, from a plan to its text report.
import ./reports { report }
import ./written_plan {
  CarrierJson, GroupJson, PartSizeJson, campaign, limit, plan_from, safaricom, ten_parts,
}

test "a campaign's hours may run through midnight, and a group may have its own" {
  at_dawn = GroupJson { ..safaricom(900), sending_hours: ["05:58-06:30"] }
  campaigns = [
    campaign("Water bills", [safaricom(4200)]),
    campaign(
      "Shift notices",
      [safaricom(6000), at_dawn],
      parts: 2,
      due: "09 06:00",
      hours: "23:50-00:20",
    ),
  ]
  expect report(plan_from("18:55", [ten_parts], campaigns), with_schedule: true) == """
    Water bills: no deadline
      Messages      4,200 of 1 part each
      Finishes      Sat 2027-01-09 07:02:00 EAT
      Held back by  Safaricom's limit of 10 parts a second
      Time spent    12:00:00 waiting for quiet hours to end
                     0:07:00 sending at 10 parts a second

    Shift notices: late
      Messages      6,900 of 2 parts each
      Finishes      Sat 2027-01-09 06:01:00 EAT
      Deadline      Sat 2027-01-09 06:00:00 EAT, with 6,600 sent and 300 left
      Held back by  quiet hours, for recipients on Safaricom
      Time spent    11:03:00 waiting for quiet hours to end
                     0:03:00 sending at 10 parts a second

    From                         To                           Carrier    Campaign       Messages  Rate
    Fri 2027-01-08 18:55:00 EAT  Fri 2027-01-08 19:00:00 EAT  Safaricom  Water bills       3,000  10 parts a second
    Fri 2027-01-08 23:50:00 EAT  Sat 2027-01-09 00:10:00 EAT  Safaricom  Shift notices     6,000  10 parts a second
    Sat 2027-01-09 05:58:00 EAT  Sat 2027-01-09 06:01:00 EAT  Safaricom  Shift notices       900  10 parts a second
    Sat 2027-01-09 07:00:00 EAT  Sat 2027-01-09 07:02:00 EAT  Safaricom  Water bills       1,200  10 parts a second

    """
}

test "recipients abroad keep their own hours on the night that their clocks change" {
  in_london = GroupJson { ..safaricom(10_000), time_zone: "Europe/London" }
  campaigns = [campaign("Diaspora", [in_london]), campaign("Home", [safaricom(1200)])]
  var written = plan_from("21:50", [ten_parts], campaigns)
  written.start = "2027-03-27 21:50"
  written.campaigns[0].deadline = "2027-03-28 09:05"
  expect report(written, with_schedule: true) == """
    Diaspora: late
      Messages      10,000 of 1 part each
      Finishes      Sun 2027-03-28 09:06:40 EAT
      Deadline      Sun 2027-03-28 09:05:00 EAT, with 9,000 sent and 1,000 left
      Held back by  Safaricom's limit of 10 parts a second
      Time spent    11:00:00 waiting for quiet hours to end
                     0:16:40 sending at 10 parts a second

    Home: no deadline
      Messages      1,200 of 1 part each
      Finishes      Sun 2027-03-28 07:02:00 EAT
      Held back by  quiet hours, for recipients on Safaricom
      Time spent    9:10:00 waiting for quiet hours to end
                    0:02:00 sending at 10 parts a second

    From                         To                           Carrier    Campaign  Messages  Rate
    Sat 2027-03-27 21:50:00 EAT  Sat 2027-03-27 22:00:00 EAT  Safaricom  Diaspora     6,000  10 parts a second
    Sun 2027-03-28 07:00:00 EAT  Sun 2027-03-28 07:02:00 EAT  Safaricom  Home         1,200  10 parts a second
    Sun 2027-03-28 09:00:00 EAT  Sun 2027-03-28 09:06:40 EAT  Safaricom  Diaspora     4,000  10 parts a second

    """
}

test "a carrier in Kathmandu has a new hour at a quarter past in Nairobi" {
  limits = [limit(5, "messages", "second"), limit(3000, "messages", "hour", used: 2400)]
  recipients = [GroupJson { carrier: "Ncell", count: 4500 }]
  remittances = campaign("Remittances", recipients, parts: 2, due: "08 11:00")
  var written = plan_from("10:00", [], [remittances])
  written.carriers = [CarrierJson { name: "Ncell", time_zone: "Asia/Kathmandu", limits }]
  expect report(written, with_schedule: true) == """
    Remittances: late
      Messages      4,500 of 2 parts each
      Finishes      Fri 2027-01-08 11:18:00 EAT
      Deadline      Fri 2027-01-08 11:00:00 EAT, with 3,600 sent and 900 left
      Held back by  Ncell's limit of 3,000 messages an hour
      Time spent    1:03:00 waiting on the limit of 3,000 messages an hour
                    0:15:00 sending at 5 messages a second

    From                         To                           Carrier  Campaign     Messages  Rate
    Fri 2027-01-08 10:00:00 EAT  Fri 2027-01-08 10:02:00 EAT  Ncell    Remittances       600  5 messages a second
    Fri 2027-01-08 10:15:00 EAT  Fri 2027-01-08 10:25:00 EAT  Ncell    Remittances     3,000  5 messages a second
    Fri 2027-01-08 11:15:00 EAT  Fri 2027-01-08 11:18:00 EAT  Ncell    Remittances       900  5 messages a second

    """
}

test "each text is measured in its own alphabet, with the plan's part sizes" {
  campaigns = [
    campaign("Plain", [safaricom(600)], text: "a".repeat(160)),
    campaign("Euro", [safaricom(600)], text: "a".repeat(159) + "€"),
    campaign("Accent", [safaricom(700)], text: "ũ" + "a".repeat(59)),
    campaign("Emoji", [safaricom(600)], text: "a".repeat(49) + "😀" + "a".repeat(49)),
  ]
  var written = plan_from("10:00", [ten_parts], campaigns)
  written.part_sizes = Map.of_pairs([("unicode", PartSizeJson { single: 60, multi: 50 })])
  expect report(written) == """
    Plain: no deadline
      Messages      600 of 1 part each
      Finishes      Fri 2027-01-08 10:01:00 EAT
      Held back by  Safaricom's limit of 10 parts a second
      Time spent    0:01:00 sending at 10 parts a second

    Euro: no deadline
      Messages      600 of 2 parts each
      Finishes      Fri 2027-01-08 10:03:00 EAT
      Held back by  Safaricom's limit of 10 parts a second
      Time spent    0:02:00 sending at 10 parts a second
                    0:01:00 queuing behind others at 10 parts a second

    Accent: no deadline
      Messages      700 of 1 part each
      Finishes      Fri 2027-01-08 10:04:10 EAT
      Held back by  the queue for Safaricom's limit of 10 parts a second
      Time spent    0:03:00 queuing behind others at 10 parts a second
                    0:01:10 sending at 10 parts a second

    Emoji: no deadline
      Messages      600 of 3 parts each
      Finishes      Fri 2027-01-08 10:07:10 EAT
      Held back by  the queue for Safaricom's limit of 10 parts a second
      Time spent    0:04:10 queuing behind others at 10 parts a second
                    0:03:00 sending at 10 parts a second

    """
}

test "a stuck message waits until the forecast ends, and an empty campaign is on time" {
  campaigns = [
    campaign("Statement", [safaricom(2)], parts: 6, due: "08 12:00"),
    campaign("Codes", [safaricom(7)]),
    campaign("Empty", [], start: "08 11:30", due: "08 11:45"),
  ]
  var written =
    plan_from("10:00", [limit(1, "parts", "second"), limit(5, "parts", "hour")], campaigns)
  written.look_ahead_days = 2
  expect report(written) == """
    Statement: late
      Messages      2 of 6 parts each
      Finishes      not by Sun 2027-01-10 12:00:00 EAT, with 0 sent and 2 left
      Deadline      Fri 2027-01-08 12:00:00 EAT, with 0 sent and 2 left
      Held back by  Safaricom's limit of 5 parts an hour
      Time spent    50:00:00 waiting on the limit of 5 parts an hour

    Codes: no deadline
      Messages      7 of 1 part each
      Finishes      Fri 2027-01-08 11:00:02 EAT
      Held back by  Safaricom's limit of 5 parts an hour
      Time spent    0:59:55 waiting on the limit of 5 parts an hour
                    0:00:07 sending at 1 part a second

    Empty: on time
      Messages      0 of 1 part each
      Finishes      Fri 2027-01-08 11:30:00 EAT
      Deadline      Fri 2027-01-08 11:45:00 EAT, with 0 sent and 0 left

    """
}
