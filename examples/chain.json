{
  "max_nights": 21,
  "hotels": [
    {
      "name": "oaxaca",
      "plans": ["promo", "flexible"],
      "joins": [{"from": "promo", "to": "flexible"}]
    },
    {"name": "tulum", "plans": ["promo", "villa"]}
  ],
  "restrictions": [
    {
      "label": "Semana Santa", "from": "2027-03-25", "through": "2027-03-27",
      "rule": "min_nights", "nights": 3, "tested_on": "any_night"
    },
    {
      "label": "summer blackout", "plan": "promo", "from": "2027-07-16", "through": "2027-08-15",
      "rule": "closed"
    },
    {
      "label": "Guelaguetza", "hotel": "oaxaca", "from": "2027-07-19", "through": "2027-07-26",
      "weekdays": ["mon"], "rule": "no_arrival"
    },
    {
      "label": "summer release", "hotel": "oaxaca", "plan": "flexible",
      "from": "2027-07-01", "through": "2027-07-15", "rule": "closed"
    },
    {
      "label": "pool repairs", "hotel": "tulum", "from": "2027-03-15", "through": "2027-03-24",
      "rule": "closed"
    },
    {
      "label": "private wedding", "hotel": "tulum", "from": "2027-03-27", "through": "2027-03-28",
      "rule": "closed"
    },
    {
      "label": "villa weeks", "hotel": "tulum", "plan": "villa",
      "from": "2027-01-01", "through": "2027-12-31",
      "rule": "min_nights", "nights": 7, "tested_on": "arrival"
    }
  ]
}
