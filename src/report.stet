// The text that the commands print.
import unicode
import ./costs
import ./estimate { Estimate }
import ./floor { Machine, Step }
import ./job { Job, Money, Percent, Stage }
import ./outcome { Outcome, Tally }
import ./waste { Rates, StageLog, WasteLog }
import ./worker { Event }

pub fn estimate_text(job: Job, estimated: Estimate) -> Text {
  quantities: List<List<Text>> = [
    ["Sheets of each section", "Start with"],
    ["Printing", estimated.quantities.to_print.with_commas()],
    ["Folding", estimated.quantities.to_fold.with_commas()],
    ["Binding", estimated.quantities.to_bind.with_commas()],
  ]

  var prices: List<List<Text>> = [["Cost", "Estimate"]]
  for line in costs.bill(job, estimated.usage) { prices.push([line.label, money(line.amount)]) }

  [heading(job), columns(quantities), columns(prices)].join("\n")
}

pub fn outcome_text(job: Job, estimated: Estimate, outcome: Outcome) -> Text {
  sheets = sheets_table(job, estimated, outcome)
  prices = cost_table(job, estimated, outcome)
  var parts: List<Text> = [heading(job) + verdict(job, outcome), sheets, prices]
  if outcome.waste_log is some(log) {
    parts.push(waste_table(log))
    losses = loss_lines(log)
    if not losses.is_empty() { parts.push(losses) }
  }

  parts.join("\n")
}

fn verdict(job: Job, outcome: Outcome) -> Text {
  finished = "Finished {counted(outcome.finished, "booklet")}"
  short = "{(job.booklets - outcome.finished).with_commas()} short"
  match outcome.ending {
    :filled => "{finished}.\n"
    :out_of_paper => "{finished}, {short}: the paper ran out.\n"
    :stopped => "{finished}, {short}: the run was stopped.\n"
  }
}

fn sheets_table(job: Job, estimated: Estimate, outcome: Outcome) -> Text {
  var rows: List<List<Text>> = [
    ["", "Sheets", "Sheets", "", "Spoiled", "Spoiled", "Spoiled", "Left", "Left"],
    ["Section", "estimated", "used", "Bound", "printing", "folding", "binding", "flat", "folded"],
  ]

  var totals = [0; 8]
  for at, tally in outcome.tallies {
    counts = sheet_counts(estimated.usage.paper[at], tally)
    rows.push(count_row(job.sections[at].name, counts))
    for column, count in counts { totals[column] += count }
  }

  rows.push(count_row("Total", totals))
  columns(rows)
}

fn sheet_counts(estimated: Int, tally: Tally) -> [Int; 8] {
  // The sheets used are the sum of the columns that follow.
  claim result[1] == tally.used == result[2..].sum()

  [
    estimated,
    tally.used,
    tally.bound,
    tally.spoiled_printing,
    tally.spoiled_folding,
    tally.spoiled_binding,
    tally.left_flat,
    tally.left_folded,
  ]
}

fn count_row(label: Str, counts: [Int]) -> List<Text> {
  var row: List<Text> = [label]
  for count in counts { row.push(count.with_commas()) }
  row
}

fn cost_table(job: Job, estimated: Estimate, outcome: Outcome) -> Text {
  actual = costs.bill(job, outcome.usage)
  var rows: List<List<Text>> = [["Cost", "Estimate", "Actual", "Difference"]]
  for at, line in costs.bill(job, estimated.usage) {
    difference = actual[at].amount - line.amount
    signed = "{if difference > 0 { "+" } else { "" }}{money(difference)}"
    rows.push([line.label, money(line.amount), money(actual[at].amount), signed])
  }

  columns(rows)
}

fn waste_table(log: WasteLog) -> Text {
  var rows: List<List<Text>> = [
    ["Waste", "Allowed", "Seen", "Forecast", "Sheets", "Spoiled", "Jams", "Lost in jams"],
  ]

  for stage in Stage.all { rows.push(waste_row(stage.title, log.at(stage))) }
  columns(rows)
}

fn waste_row(label: Str, log: StageLog) -> List<Text> {
  [
    label,
    percent(log.allowed),
    if log.seen() is some(seen) { percent(seen) } else { "-" },
    percent(log.rate),
    log.sheets.with_commas(),
    log.spoiled.with_commas(),
    log.jams.with_commas(),
    log.lost_in_jams.with_commas(),
  ]
}

// Returns a line for each stage that had a jam, since the table's rates leave jams out.
fn loss_lines(log: WasteLog) -> Text {
  var lines = ""
  for stage in Stage.all {
    if log.at(stage).loss_with_jams() is some(loss) {
      lines.add("{stage.title} lost {percent(loss)} with jams included.\n")
    }
  }

  lines
}

// Returns a line for a setup, or one for a count with its scrap, forecasts and top-ups below it.
pub fn event_lines(job: Job, event: Event) -> List<Text> {
  match event {
    :set_up(machine, step) => ["{machine_name(machine)} sets up for {subject(job, step)}"]
    :acted_on(machine, batch, spoiled, actions) => {
      loss = "{spoiled.with_commas()} of {batch.feed.sheets.with_commas()}"
      var lines: List<Text> = [
        "{machine_name(machine)} spoiled {loss} ({subject(job, batch.step)})",
      ]
      if actions.scrapped > 0 {
        lines.push("  scrapping the other {counted(actions.scrapped, "sheet")}")
      }

      lines.append(forecast_lines(job, actions.rates))
      for reorder in actions.reorders {
        name = job.sections[reorder.section].name
        sheets = counted(reorder.top_up.sheets, "sheet")
        lines.push(match reorder.top_up.kind {
          :extend_run => "  extending the run of {name} by {sheets}"
          :new_setup => "  paying for another setup to print {sheets} of {name}"
          :cancel_setup => "  canceling the setup to print {sheets} of {name}"
        })
      }

      lines
    }
  }
}

// Returns a line for each stage that's forecast above its allowance.
fn forecast_lines(job: Job, rates: Rates) -> List<Text> {
  Stage.all.filter_map(stage => {
    (rate, allowed) = (rates.at(stage), job.terms(stage).waste_percent)
    if rate <= allowed { return none }
    "  forecasting {stage.work} waste at {percent(rate)} (allowed {percent(allowed)})"
  })
}

fn machine_name(machine: Machine) -> Text { "{machine.stage.name} {machine.number}" }

fn subject(job: Job, step: Step) -> Text {
  match step {
    :print(at) | :fold(at) => job.sections[at].name
    :bind => "booklets"
  }
}

fn heading(job: Job) -> Text {
  sections = counted(job.sections.size, "section")
  "{job.title}: {counted(job.booklets, "booklet")} of {sections}\n"
}

fn money(amount: Money) -> Text { amount.text().with_commas() }

pub fn percent(rate: Percent) -> Text { "{rate}%" }

fn counted(count: Int, noun: Str) -> Text {
  "{count.with_commas()} {noun}{if count == 1 { "" } else { "s" }}"
}

// Lines up a column of labels on the left, and columns of numbers on the right.
fn columns(rows: [List<Text>]) -> Text {
  alignments = List.filled_by(rows[0].size, at => if at == 0 { unicode.Align.left } else { :right })
  unicode.format_table(rows, alignments)
}
