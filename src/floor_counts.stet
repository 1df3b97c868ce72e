// Takes each machine's count of the sheets that it spoiled.
part of floor

// Takes the machine's count of the batch that's running for `step`, and then reviews the sections.
// A run that's stopping will start no more work, so it has no review and orders nothing.
pub fn Floor.record(edit self, step: Step, spoiled: Int, is_stopping: Bool = false) -> Actions {
  claim spoiled + result.scrapped == (old self).loss(step, spoiled)
  claim if is_stopping { result.reorders.is_empty() }
  claim is_counted(old self, self, step, (old self).loss(step, spoiled))
  claim is_learned(old self, self, step, (old self).loss(step, spoiled))
  claim if (old self).is_jam(step, spoiled) { @rates() == old @rates() }
  claim if (old self).is_scrapped(step, spoiled) { is_thrown_out(old self, self, step) }

  // While every batch is within its allowance, the rates stay as they are.
  claim if (old self).has_kept_to_allowances() and (old self).is_allowed(step, spoiled) {
    @has_kept_to_allowances() and @rates() == old @rates()
  }

  claim if not is_stopping and (old self).is_ready(old @goal()) { @is_ready(@goal()) }

  // Afterward there's nothing left to order, so the next count can only find a new shortage.
  claim if not is_stopping {
    every section in @sections {
      top_ups.is_settled(@job, @rates(), section, @binder, @goal())
    }
  }

  // The top-ups that it reports are the ones that it ordered, and add a run just if they say so.
  claim every at, section in @sections {
    section.ordered == (old @sections)[at].ordered + sheets_for(result.reorders, at)
      and section.runs() == (old @sections)[at].runs() + setups_for(result.reorders, at)
  }

  // After a count within its allowance, a section that had enough still has, and gets no top-up,
  // unless the count moved a rate, as it may by bringing a wasteful stage to `after` sheets.
  // One that awaits a rerun is left out, since any waste can lower the goal and so cancel that.
  claim if (old self).is_allowed(step, spoiled) and @rates() == old @rates() {
    every at, section in old @sections {
      if (old self).forecast(section) >= @job.booklets and not section.awaits_rerun() {
        @sections[at].ordered == section.ordered and @forecast(@sections[at]) >= @job.booklets
      }
    }
  }

  scrapped = @take_count(step, spoiled)
  reorders: List<Reorder> = if is_stopping { [] } else { @review() }
  Actions { scrapped, rates: @rates(), reorders }
}

// Adds a count to its station and its stage's log, and scraps the batch if need be. Returns how
// many more sheets that threw out.
fn Floor.take_count(edit self, step: Step, spoiled: Int) -> Int {
  claim spoiled + result == (old self).loss(step, spoiled)
  claim is_counted(old self, self, step, (old self).loss(step, spoiled))
  claim is_learned(old self, self, step, (old self).loss(step, spoiled))
  claim if (old self).is_jam(step, spoiled) { @rates() == old @rates() }
  claim if (old self).is_scrapped(step, spoiled) { is_thrown_out(old self, self, step) }
  claim if (old self).has_kept_to_allowances() and (old self).is_allowed(step, spoiled) {
    @has_kept_to_allowances()
  }

  claim if (old self).is_allowed(step, spoiled) and @rates() == old @rates() {
    every at, section in @sections {
      @forecast(section) >= (old self).forecast((old @sections)[at])
    }
  }

  // Both of these go by the sheets that are running, so they come before the batch is finished.
  sheets = @station_for(step).running
  scrapped = @sheets_to_scrap(step, spoiled)
  lost = spoiled + scrapped
  if edit @waste_log is some(log) { log.at(step.stage()).add(sheets, lost) }
  match step {
    :print(at) | :fold(at) => @sections[at].finish(step.stage(), lost)
    :bind => @binder.finish(lost)
  }

  // These steps prove the last claim, that a count within its allowance lowers no forecast. That's
  // too much arithmetic for the prover to find alone. So the first three show that the binder and
  // each section's press and folder kept to their rates, as the lemma in the fourth requires.
  spec rates = old @rates()
  spec was_allowed = (old self).is_allowed(step, spoiled)
  prove if was_allowed { top_ups.has_kept_to(rates.binder, old @binder, @binder) }
  prove every at, section in @sections {
    if was_allowed {
      top_ups.has_kept_to(rates.press, (old @sections)[at].press, section.press)
    }
  }

  prove every at, section in @sections {
    if was_allowed {
      top_ups.has_kept_to(rates.folder, (old @sections)[at].folder, section.folder)
    }
  }

  prove every at, section in @sections {
    if was_allowed {
      top_ups.forecast(@job, rates, section, @binder, 0) >= (old self).forecast((old @sections)[at])
    }
  } by {
    top_ups.count_keeps_forecast(@job, rates, (old @sections)[at], old @binder, section, @binder)
  }

  scrapped
}

// Whether the batch that was running for `step` is now counted, with just `spoiled` of it spoiled,
// and no other sheet has become good.
spec fn is_counted(before: Floor, after: Floor, step: Step, spoiled: Int) -> Bool {
  before.station(step) is some(was)
    and after.station(step) is some(now)
    and now.spoiled == was.spoiled + spoiled
    and now.good == was.good + was.running - spoiled
    and every other: Step {
      other == step or after.station(other)?.good == before.station(other)?.good
    }
}

// Whether a count is within the allowance on its own batch, with no rounding up.
spec fn Floor.is_allowed(self, step: Step, spoiled: Int) -> Bool {
  match step {
    :print(at) =>
      @sections.get(at) is some(section) and is_within(@job.press, section.press, spoiled)
    :fold(at) =>
      @sections.get(at) is some(section) and is_within(@job.folder, section.folder, spoiled)
    :bind => is_within(@job.binder, @binder, spoiled)
  }
}

spec fn is_within(terms: Terms, station: Station, spoiled: Int) -> Bool {
  spoiled * whole <= station.running * terms.waste_percent.units
}
