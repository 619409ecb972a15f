"""Runs a plan through the built program, for the scripts beside this file."""
import json
import os
import subprocess
from datetime import datetime, timedelta

START = datetime(2027, 1, 8, 17)


def after_start(seconds):
    """Returns the time that's this long after every plan's start, as the plan's clocks show it."""
    return (START + timedelta(seconds=seconds)).isoformat()


def forecast(carriers, campaigns, hours="07:00-19:00", seconds=60, options=("--schedule",)):
    plan = {
        "time_zone": "Africa/Nairobi",
        "start": after_start(0),
        "sending_hours": hours.split(),
        "carriers": carriers,
        "campaigns": campaigns,
    }
    command = [os.environ["PROGRAM"], "--json", *options]
    printed = subprocess.run(
        command,
        input=json.dumps(plan).encode(),
        stdout=subprocess.PIPE,
        check=True,
        timeout=seconds,
    )
    return json.loads(printed.stdout)


def limit(most, unit, per):
    return {"max": most, "unit": unit, "per": per}


SIX_LIMITS = [
    limit(997, "parts", "second"),
    limit(401, "messages", "second"),
    limit(2_000_000, "parts", "hour"),
    limit(900_000, "messages", "hour"),
    limit(10_000_000, "parts", "day"),
    limit(7_000_000, "messages", "day"),
]
