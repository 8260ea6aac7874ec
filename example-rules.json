{
  "stations": ["Shibuya", "Meguro", "自由が丘"],
  "categories": {
    "umbrella": {
      "personal_information": false,
      "to_central_within": "2 days",
      "owner_period": "14 days",
      "finder_period": "7 days",
      "disposal_route": "sale"
    },
    "bag": {
      "personal_information": false,
      "to_central_within": "3 days",
      "owner_period": "3 months",
      "finder_period": "2 months",
      "disposal_route": "donation"
    },
    "book": {
      "personal_information": false,
      "to_central_within": "3 days",
      "owner_period": "3 months",
      "finder_period": "2 months",
      "disposal_route": "donation"
    },
    "food": {
      "personal_information": false,
      "owner_period": "1 day",
      "disposal_route": "waste"
    },
    "wallet": {
      "personal_information": false,
      "to_central_within": "1 day",
      "to_police_within": "7 days",
      "owner_period": "3 months",
      "finder_period": "2 months",
      "disposal_route": "sale"
    },
    "id-card": {
      "personal_information": true,
      "to_police_within": "7 days",
      "owner_period": "3 months",
      "disposal_route": "shredding"
    }
  }
}
