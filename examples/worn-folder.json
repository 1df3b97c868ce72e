{
  "press": {"setup_minutes": 20, "sheets_per_hour": 9000, "min_waste_percent": 1, "max_waste_percent": 3},
  "folder": {"setup_minutes": 10, "sheets_per_hour": 6000, "min_waste_percent": 5, "max_waste_percent": 7},
  "binder": {"setup_minutes": 15, "sheets_per_hour": 4000, "min_waste_percent": 0, "max_waste_percent": 1.5}
}
