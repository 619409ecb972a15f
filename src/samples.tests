// The places, times and limits that generated tests choose from.
pub table Place | zone_name: Str {
  nairobi       | "Africa/Nairobi"
  london        | "Europe/London"
  kathmandu     | "Asia/Kathmandu"
  lord_howe     | "Australia/Lord_Howe"
  chatham       | "Pacific/Chatham"
}

// Each is just before a turn of the hour or the day, or a change of the clocks.
pub table Start | text: Str {
  dawn          | "2027-01-08T06:59:50+03:00"
  midday        | "2027-01-08T11:59:47+03:00"
  dusk          | "2027-01-08T18:59:41+03:00"
  midnight      | "2027-01-08T23:59:53+03:00"
  hour_skipped  | "2027-03-28T00:59:45Z"
  hour_repeated | "2027-10-31T00:59:45Z"
  half_repeated | "2027-04-03T14:59:45Z"
  hour_resumed  | "2027-04-03T13:59:45Z"
}

pub table Hours | text: Str {
  always        | "00:00-24:00"
  daytime       | "07:00-19:00"
  night         | "19:00-01:30"
  split         | "12:01-19:00 07:00-12:00"
  brief         | "07:00-07:01 12:00-12:01 23:59-00:01"
}

fn Hours.is_open(self, minute: Int) -> Bool {
  match self {
    :always => true
    :daytime => minute is 420..=1139
    :night => minute is 0..=89 | 1140..=1439
    :split => minute is 420..=719 | 721..=1139
    :brief => minute is 0 | 420 | 720 | 1439
  }
}

pub fn Hours.open_minutes(self) -> List<Bool> { List.filled_by(1440, minute => @is_open(minute)) }

pub type Rate = Int where 1 <= it <= 6
pub type Few = Int where 1 <= it <= 120
