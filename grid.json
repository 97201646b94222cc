{
  "nominal_hz": 50,
  "reports_per_second": 50,
  "wait_ms": 100,
  "stations": [
    { "id": 1, "name": "ashford" },
    { "id": 2, "name": "birchley" },
    { "id": 3, "name": "coldwater" },
    { "id": 4, "name": "dunmore" },
    { "id": 5, "name": "eastgate" },
    { "id": 6, "name": "fernhill" }
  ]
}
