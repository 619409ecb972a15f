#!/usr/bin/env python3
"""Times plans in which 50,000 different campaigns expire, though only a few ever wait at once."""
from plans import after_start, forecast, limit

LIMITS = [limit(100, "parts", "second"), limit(500_000, "parts", "hour")]


def to(count, **more):
    return [{"carrier": "S", "count": count, **more}]


def small(number, **differences):
    """One starts every 10 seconds, and expires after a minute."""
    return {
        "name": f"Small {number}",
        "parts": number % 4 + 1,
        "start": after_start(10 * number),
        "deadline": after_start(10 * number + 60),
        "expires": True,
        "recipients": to(100),
        **differences,
    }


def with_varied_hours(number):
    return small(number, sending_hours=[f"07:{number // 4 % 60:02}-19:{number // 240 % 60:02}"])


def with_varied_zones(number):
    zone = f"Etc/GMT{number // 255 % 25 - 12:+}"
    return small(number, parts=number % 255 + 1, recipients=to(100, time_zone=zone))


def behind_a_week_of_sending(campaigns):
    """Each takes about a second."""
    big = {"name": "Big", "parts": 1, "priority": 1, "recipients": to(60_000_000)}
    carriers = [{"name": "S", "limits": LIMITS}]
    report = forecast(carriers, [big] + campaigns, "00:00-24:00", seconds=15, options=())
    assert len(report["campaigns"]) == 1 + len(campaigns)
    for outcome in report["campaigns"][1:]:
        # Each entry is rounded up by less than a second.
        spent = [entry["seconds"] for entry in outcome["time_spent"]]
        assert outcome["sent"] == 0 and 60 <= sum(spent) < 60 + len(spent), outcome


behind_a_week_of_sending([with_varied_hours(number) for number in range(50_000)])
behind_a_week_of_sending([with_varied_zones(number) for number in range(50_000)])
