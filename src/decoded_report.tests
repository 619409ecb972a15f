// The JSON report, as another program would read it.
import json { Json }
import ./forecast
import ./json_report
import ./plan
import ./written_plan { PlanJson }

pub data Report is Json { forecast_until: Text, campaigns: List<Campaign>, schedule: List<Period> }

pub data Campaign {
  name: Text,
  status: Text,
  parts_each: Int,
  submitted: Int,
  sent: Int,
  waiting: Int,
  finishes: Text?,
  deadline: Deadline?,
  held_back_by: Delay?,
  time_spent: List<Delay>,
}

pub data Deadline { at: Text, sent: Int, left: Int }
pub data Limit { max: Int, unit: Text, per: Text }
pub data Delay { cause: Text, carrier: Text, limit: Limit?, seconds: Int }
pub data Period { from: Text, to: Text, carrier: Text, campaign: Text, messages: Int, rate: Limit }

pub fn report_of(written: PlanJson) -> Report {
  given = plan.read(written.json())
  json.decode_strict<Report>(json_report.write(given, forecast.predict(given), true))
}
