import ./samples { leaflet }

test "only good printed sheets reach the folder" {
  job = leaflet()
  var section = Section.new(5000, 1350)
  _ = section.start(job, :press, 1)
  expect section.start(job, :folder, 1) is none
  section.finish(:press, 150)
  expect section.start(job, :folder, 1)?.sheets == 500 - 150 - 90
  expect (section.unprinted(), section.unfolded()) == (750, 0)
}

test "machines are held until the last of the run has been through them" {
  job = leaflet()
  var section = Section.new(5000, 700)
  _ = section.start(job, :press, 1)
  section.finish(:press, 0)
  _ = section.start(job, :folder, 2)
  section.finish(:folder, 0)
  section.release_machines()
  expect (section.press.machine, section.folder.machine) == (some(1), some(2))

  _ = section.start(job, :press, 1)
  section.release_machines()
  expect section.has_open_run()
  section.finish(:press, 0)
  section.release_machines()
  expect not section.has_open_run() and section.folder.machine == 2

  _ = section.start(job, :folder, 2)
  section.finish(:folder, 0)
  section.release_machines()
  expect section.folder.machine is none
}
