"""Runs a plan through the built program, for the scripts beside this file."""
import json
import os
import subprocess


def forecast(carriers, campaigns, hours="07:00-19:00", seconds=60, options=("--schedule",)):
    plan = {
        "time_zone": "Africa/Nairobi",
        "start": "2027-01-08 17:00",
        "sending_hours": hours.split(),
        "carriers": carriers,
        "campaigns": campaigns,
    }
    command = [os.environ["PROGRAM"], "--json", *options]
    printed = subprocess.run(
        command,
        input=json.dumps(plan).encode(),
        stdout=subprocess.PIPE,
        check=True,
        timeout=seconds,
    )
    return json.loads(printed.stdout)


def limit(most, unit, per):
    return {"max": most, "unit": unit, "per": per}


SIX_LIMITS = [
    limit(997, "parts", "second"),
    limit(401, "messages", "second"),
    limit(2_000_000, "parts", "hour"),
    limit(900_000, "messages", "hour"),
    limit(10_000_000, "parts", "day"),
    limit(7_000_000, "messages", "day"),
]
