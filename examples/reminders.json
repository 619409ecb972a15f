{
  "time_zone": "Africa/Nairobi",
  "start": "2027-01-08 17:00",
  "sending_hours": ["07:00-19:00"],
  "carriers": [
    {"name": "Safaricom", "limits": [
      {"max": 200, "unit": "parts", "per": "second"},
      {"max": 300000, "unit": "parts", "per": "hour"}
    ]},
    {"name": "Airtel", "limits": [
      {"max": 50, "unit": "messages", "per": "second"},
      {"max": 100000, "unit": "messages", "per": "day", "used": 40000}
    ]}
  ],
  "campaigns": [
    {
      "name": "Clinic visits",
      "text": "Your clinic visit is tomorrow at 9:00. Please bring your card.",
      "deadline": "2027-01-08 19:00",
      "recipients": [{"carrier": "Safaricom", "count": 120000}, {"carrier": "Airtel", "count": 25000}]
    },
    {
      "name": "School fees",
      "parts": 3,
      "deadline": "2027-01-09 08:00",
      "recipients": [{"carrier": "Safaricom", "count": 300000}, {"carrier": "Airtel", "count": 50000}]
    }
  ]
}
