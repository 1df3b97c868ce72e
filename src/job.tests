test "a job has one press, one folder, batches of 250 and no cushion, unless it says otherwise" {
  terms = `{"setup_sheets": 5, "waste_percent": 1, "setup_cost": 1, "cost_per_thousand": 1}`
  job = json.decode_strict<Job>("""
    \{"title": "Flyer", "booklets": 10,
     "sections": [\{"name": "cover", "stock": 500, "paper_per_thousand": 1}],
     "press": {terms}, "folder": {terms}, "binder": {terms}}
    """)
  expect (job.presses, job.folders, job.batch_size, job.cushion) == (1, 1, 250, 0)
}
