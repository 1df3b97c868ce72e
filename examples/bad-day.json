{
  "press": {"setup_minutes": 20, "sheets_per_hour": 9000, "min_waste_percent": 1, "max_waste_percent": 5},
  "folder": {"setup_minutes": 10, "sheets_per_hour": 6000, "min_waste_percent": 0.5, "max_waste_percent": 3},
  "binder": {"setup_minutes": 15, "sheets_per_hour": 4000, "min_waste_percent": 0, "max_waste_percent": 2},
  "jams": [
    {"stage": "press", "section": "cover", "at": 1200, "spoils": 180},
    {"stage": "folder", "section": "pages 1-16", "at": 4800, "spoils": 220}
  ]
}
