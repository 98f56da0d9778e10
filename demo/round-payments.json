{
  "policy": {
    "ladder": [
      { "discount": 0, "after_claim": 0 },
      { "discount": 20, "after_claim": 0 },
      { "discount": 30, "after_claim": 0 },
      { "discount": 40, "after_claim": 1 },
      { "discount": 50, "after_claim": 2 },
      { "discount": 60, "after_claim": 3 }
    ],
    "first_rung": 3,
    "renewals": [
      { "starts": "2023-01-01", "base_premium": 1000 },
      { "starts": "2024-01-01", "base_premium": 1100 },
      { "starts": "2025-01-01", "base_premium": 1200, "fees": 40,
        "protection": { "claims_forgiven": 1, "within_years": 3, "from_rung": 4 } },
      { "starts": "2026-01-01", "base_premium": 1250 }
    ],
    "next_renewal": "2027-01-01"
  },
  "members": [
    { "name": "Ann", "joined": "2023-01-01", "left": "2025-01-01" },
    { "name": "Bo", "joined": "2023-01-01" },
    { "name": "Cy", "joined": "2024-07-02" }
  ],
  "accidents": [
    { "id": "roundabout", "date": "2024-10-14", "driver": "Ann", "fault": "at_fault" },
    { "id": "car-park", "date": "2025-03-08", "driver": "Bo", "fault": "at_fault" }
  ],
  "payments": [
    { "member": "Ann", "amount": 529, "note": "2023 and 2024" },
    { "member": "Ann", "amount": 610, "note": "the rise after the roundabout" },
    { "member": "Bo", "amount": 1039 },
    { "member": "Bo", "amount": 500, "note": "the rise after the car park" },
    { "member": "Cy", "amount": 602 }
  ]
}
