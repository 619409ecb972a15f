#!/usr/bin/env python3
"""Times rescues in large plans, and tries each remedy that's offered."""
import copy
import random
from datetime import datetime, timedelta

from plans import SIX_LIMITS, after_start, forecast, limit


def with_remedy(carriers, campaigns, remedy):
    """Writes a remedy for the last campaign into a copy of the plan."""
    carriers, last = copy.deepcopy((carriers, campaigns[-1]))
    last.update({key: remedy[key] for key in ["priority", "start", "parts"] if key in remedy})
    for group, count in zip(last["recipients"], remedy.get("counts", [])):
        group["count"] = count
    for raised in remedy.get("limits", []):
        limits = next(each["limits"] for each in carriers if each["name"] == raised["carrier"])
        index = limits.index(limit(raised["from"], raised["unit"], raised["per"]))
        limits[index]["max"] = raised["to"]
    return carriers, campaigns[:-1] + [last]


def a_rescue_among(size, seconds):
    """Each campaign is due just as it finishes, but the last in the queue is due a second sooner."""
    draw = random.Random(3)
    names = ["Safaricom", "Airtel"]
    carriers = [{"name": name, "limits": copy.deepcopy(SIX_LIMITS)} for name in names]
    campaigns = [
        {
            "name": f"Campaign {number}",
            "parts": number % 4 + 1,
            "start": after_start(number),
            "recipients": [{"carrier": name, "count": draw.randint(1000, 9000)} for name in names],
        }
        for number in range(size)
    ]
    for campaign, outcome in zip(campaigns, forecast(carriers, campaigns, options=())["campaigns"]):
        campaign["deadline"] = outcome["finishes"]
    last = campaigns[-1]
    last["deadline"] = str(datetime.fromisoformat(last["deadline"]) - timedelta(seconds=1))

    options = ["--schedule", "--rescue", last["name"]]
    report = forecast(carriers, campaigns, seconds=seconds, options=options)
    remedies = report["rescue"]["remedies"]
    assert len(remedies) == 5, [remedy["kind"] for remedy in remedies]
    for remedy in remedies:
        outcomes = forecast(*with_remedy(carriers, campaigns, remedy), options=())["campaigns"]
        late = [outcome["name"] for outcome in outcomes if outcome["status"] == "late"]
        assert outcomes[-1]["status"] == "on_time" and remedy["makes_late"] == late, remedy["kind"]


a_rescue_among(1000, seconds=2)
a_rescue_among(50_000, seconds=60)
