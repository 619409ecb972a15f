// A plan in the format that README.md describes, and short ways to write one in a test.
import json { Json }

// A field that's none is left out of the JSON.
pub data PlanJson is Json {
  time_zone: Text,
  start: Text,
  sending_hours: List<Text>,
  part_sizes: Map<Text, PartSizeJson>? = none,  // By alphabet.
  look_ahead_days: Int? = none,
  carriers: List<CarrierJson>,
  campaigns: List<CampaignJson>,
}

pub data PartSizeJson { single: Int, multi: Int }
pub data CarrierJson { name: Text, time_zone: Text? = none, limits: List<LimitJson> }
pub data LimitJson is Json { max: Int, unit: Text, per: Text, used: Int? = none }

pub data CampaignJson {
  name: Text,
  text: Text? = none,
  parts: Int?,
  priority: Int?,
  start: Text?,
  deadline: Text?,
  expires: Bool?,
  sending_hours: List<Text>?,
  recipients: List<GroupJson>,
}

pub data GroupJson {
  carrier: Text,
  count: Int,
  time_zone: Text? = none,
  sending_hours: List<Text>? = none,
}

pub fn PlanJson.json(self) -> Text { json.encode(self) }

pub fn limit(max: Int, unit: Str, per: Str, used: Int? = none) -> LimitJson {
  LimitJson { max, unit, per, used }
}

pub const ten_parts = limit(10, "parts", "second")
pub const one_message = limit(1, "messages", "second")

pub fn safaricom(count: Int) -> GroupJson { GroupJson { carrier: "Safaricom", count } }
pub fn airtel(count: Int) -> GroupJson { GroupJson { carrier: "Airtel", count } }

// `start` and `due` are in January 2027, as in "08 17:00". A `text` takes the place of `parts`.
pub fn campaign(
  name: Str,
  recipients: [GroupJson],
  parts: Int = 1,
  text: Text? = none,
  priority: Int? = none,
  start: Text? = none,
  due: Text? = none,
  expires: Bool? = none,
  hours: Text? = none,
) -> CampaignJson {
  CampaignJson {
    name,
    text,
    parts: if text is none { parts } else { none },
    priority,
    start: start.map(time => "2027-01-{time}"),
    deadline: due.map(time => "2027-01-{time}"),
    expires,
    sending_hours: hours.map(range => [range].list()),
    recipients,
  }
}

// Returns a plan for Nairobi that starts at this time on 8 January 2027. `limits` are Safaricom's.
pub fn plan_from(
  start: Str,
  limits: [LimitJson],
  campaigns: [CampaignJson],
  hours: Str = "07:00-19:00",
  airtel_limit: LimitJson = one_message,
) -> PlanJson {
  PlanJson {
    time_zone: "Africa/Nairobi",
    start: "2027-01-08 {start}",
    sending_hours: [hours],
    carriers: [
      CarrierJson { name: "Safaricom", limits },
      CarrierJson { name: "Airtel", limits: [airtel_limit] },
    ],
    campaigns,
  }
}
