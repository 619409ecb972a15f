#!/usr/bin/env python3
"""Runs large and extreme plans through the built program, and checks the three rules in SPEC.md
against what it prints."""
import random
from collections import Counter
from datetime import datetime, timedelta

from plans import SIX_LIMITS, after_start, forecast, limit

TRILLION = 10**12


def twenty_thousand_campaigns():
    draw = random.Random(1)
    names = ["Safaricom", "Airtel", "Telkom"]
    limits = [
        limit(997, "parts", "second"),
        limit(401, "messages", "second"),
        limit(2_000_000, "parts", "hour"),
        limit(7_000_000, "messages", "day"),
    ]
    campaigns = [
        {
            "name": f"Campaign {number}",
            "parts": draw.randint(1, 6),
            "priority": draw.randint(0, 3),
            "start": after_start(draw.randrange(7 * 86400)),
            "deadline": "2027-02-01 08:00",
            "sending_hours": [draw.choice(["07:00-19:00", "08:00-18:00", "06:30-21:00"])],
            "recipients": [{"carrier": name, "count": draw.randrange(50_000)} for name in names],
        }
        for number in range(20_000)
    ]
    report = forecast([{"name": name, "limits": limits} for name in names], campaigns)

    by_name = {campaign["name"]: campaign for campaign in campaigns}
    sent, hourly_parts, daily_messages = Counter(), Counter(), Counter()
    for period in report["schedule"]:
        campaign = by_name[period["campaign"]]
        opens, closes = campaign["sending_hours"][0].split("-")
        day = period["from"][:10]
        assert f"{day}T{opens}:00" <= period["from"][:19], period
        assert period["to"][:19] <= f"{day}T{closes}:00", period
        sent[period["campaign"]] += period["messages"]
        daily_messages[period["carrier"], day] += period["messages"]

        # A period that runs into the next hour doesn't say how its parts are divided.
        last_second = datetime.fromisoformat(period["to"]) - timedelta(seconds=1)
        if last_second.hour == int(period["from"][11:13]):
            parts = period["messages"] * campaign["parts"]
            hourly_parts[period["carrier"], period["from"][:13]] += parts

    assert max(hourly_parts.values()) == 2_000_000
    assert max(daily_messages.values()) == 7_000_000
    for given, outcome in zip(campaigns, report["campaigns"], strict=True):
        submitted = sum(group["count"] for group in given["recipients"])
        assert outcome["sent"] == sent[given["name"]] == submitted, outcome
        assert outcome["deadline"]["sent"] + outcome["deadline"]["left"] == submitted, outcome


def fifty_thousand_campaigns_with_the_same_hours():
    """There are ten liftings to try, and messages of every size. It takes about 7 seconds."""
    draw = random.Random(2)
    campaigns = [
        {
            "name": f"Campaign {number}",
            "parts": draw.randint(1, 255),
            "start": after_start(10 * number),
            "recipients": [{"carrier": "Safaricom", "count": draw.randint(1, 500)}],
        }
        for number in range(50_000)
    ]
    report = forecast([{"name": "Safaricom", "limits": SIX_LIMITS}], campaigns, seconds=30)

    # Without the daily limit on parts, more than twice as many would go each day.
    assert all(outcome["waiting"] == 0 for outcome in report["campaigns"])
    for outcome in report["campaigns"][1000:]:
        assert outcome["held_back_by"]["limit"] == limit(10_000_000, "parts", "day"), outcome


def fifty_thousand_campaigns_that_expire(most_parts):
    """Each has a deadline of its own, and most expire far back in the queue."""
    draw = random.Random(4)
    campaigns = [
        {
            "name": f"Campaign {number}",
            "parts": draw.randint(1, most_parts),
            "deadline": after_start(seconds),
            "expires": True,
            "recipients": [{"carrier": "Safaricom", "count": draw.randint(1, 100_000)}],
        }
        for number, seconds in enumerate(draw.sample(range(30 * 86400), 50_000))
    ]
    report = forecast([{"name": "Safaricom", "limits": SIX_LIMITS}], campaigns, seconds=30)

    deadlines = {campaign["name"]: campaign["deadline"] for campaign in campaigns}
    sent = Counter()
    for period in report["schedule"]:
        assert period["to"][:19] <= deadlines[period["campaign"]], period
        sent[period["campaign"]] += period["messages"]
    for outcome in report["campaigns"]:
        assert outcome["sent"] == outcome["deadline"]["sent"] == sent[outcome["name"]], outcome

    # Some send everything, some are cut off partway, and some never get a turn.
    fates = {(outcome["sent"] > 0, outcome["waiting"] > 0) for outcome in report["campaigns"]}
    assert fates == {(True, False), (True, True), (False, True)}


def largest_numbers_at_the_end_of_the_calendar():
    limits = [limit(TRILLION, "parts", "second"), limit(TRILLION - 1, "messages", "second")]
    campaign = {
        "name": "Huge",
        "parts": 255,
        "start": "9999-12-31 23:55:44",
        "recipients": [{"carrier": "Fast", "count": TRILLION, "time_zone": "Europe/London"}],
    }
    report = forecast([{"name": "Fast", "limits": limits}], [campaign], "00:00-24:00")
    assert report["campaigns"][0]["finishes"] == "9999-12-31T23:59:59+03:00", report


def a_century_of_hours():
    days = 36_524
    limits = [limit(1, "parts", "second"), limit(1, "messages", "hour")]
    campaign = {
        "name": "Slow",
        "parts": 1,
        "deadline": after_start(days * 86400),
        "recipients": [{"carrier": "Slow", "count": TRILLION}],
    }
    report = forecast([{"name": "Slow", "limits": limits}], [campaign], "07:00-09:00")
    assert report["campaigns"][0]["deadline"]["sent"] == 2 * days
    assert report["campaigns"][0]["sent"] + report["campaigns"][0]["waiting"] == TRILLION


def hours_listed_a_minute_at_a_time():
    limits = [limit(1, "parts", "second"), limit(10, "parts", "hour")]
    campaign = {
        "name": "Slow",
        "parts": 1,
        "deadline": after_start((4 * 365 + 1) * 86400),
        "recipients": [{"carrier": "Slow", "count": TRILLION}],
    }
    carriers = [{"name": "Slow", "limits": limits}]
    times = [f"{minute // 60:02}:{minute % 60:02}" for minute in range(1441)]
    minutes = " ".join(f"{opens}-{closes}" for opens, closes in zip(times, times[1:]))
    assert forecast(carriers, [campaign], minutes) == forecast(carriers, [campaign], "00:00-24:00")


twenty_thousand_campaigns()
fifty_thousand_campaigns_with_the_same_hours()
fifty_thousand_campaigns_that_expire(most_parts=4)
fifty_thousand_campaigns_that_expire(most_parts=255)
largest_numbers_at_the_end_of_the_calendar()
a_century_of_hours()
hours_listed_a_minute_at_a_time()
