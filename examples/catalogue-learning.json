{
  "title": "Spring catalogue",
  "booklets": 5000,
  "sections": [
    {"name": "cover", "stock": 8000, "paper_per_thousand": 140},
    {"name": "pages 1-16", "stock": 8000, "paper_per_thousand": 62.50},
    {"name": "pages 17-32", "stock": 8000, "paper_per_thousand": 62.50}
  ],
  "press": {"setup_sheets": 150, "waste_percent": 3, "setup_cost": 85, "cost_per_thousand": 18},
  "folder": {"setup_sheets": 40, "waste_percent": 2, "setup_cost": 25, "cost_per_thousand": 7.50},
  "binder": {"setup_sheets": 25, "waste_percent": 1.5, "setup_cost": 45, "cost_per_thousand": 32},
  "presses": 2,
  "folders": 2,
  "batch_size": 250,
  "cushion": 30,
  "learning": {}
}
