{
  "chillers": [
    {"name": "CH-1", "flow": "ch1/flow", "entering": "ch1/entering", "leaving": "ch1/leaving",
     "condenser": "ch1/condenser", "meter": "ch1"},
    {"name": "CH-2", "flow": "ch2/flow", "entering": "ch2/entering", "leaving": "ch2/leaving",
     "condenser": "ch2/condenser", "meter": "ch2"}
  ],
  "band_width": 150
}
