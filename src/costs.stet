// Prices what a job uses. The estimate and the outcome are both priced here, so they compare
// fairly.
import ./job { Job, Money, Price }

pub data Work { setups: Int, fed: Int }

// `paper` has the sheets that each section used, in the job's order.
pub data Usage { paper: List<Int>, press: Work, folder: Work, binder: Work }

pub data Line { label: Text, amount: Money }

// Every bill has the same lines in the same order, and ends with their total.
pub fn bill(job: Job, usage: Usage) -> List<Line> {
  require usage.paper.size == job.sections.size
  claim result.size == 8 and result[7].amount.units == result[..7].sum(line => line.amount.units)

  // Each setup is billed once, at its own stage's price.
  claim result[1].amount.units == usage.press.setups * job.press.setup_cost.units
  claim result[3].amount.units == usage.folder.setups * job.folder.setup_cost.units
  claim result[5].amount.units == usage.binder.setups * job.binder.setup_cost.units

  // Each stage's sheets are billed at its own price.
  claim is_cost_of(result[2].amount, usage.press.fed, job.press.cost_per_thousand)
  claim is_cost_of(result[4].amount, usage.folder.fed, job.folder.cost_per_thousand)
  claim is_cost_of(result[6].amount, usage.binder.fed, job.binder.cost_per_thousand)

  var paper: Money = 0
  for at, section in job.sections {
    paper += cost_of(usage.paper[at], section.paper_per_thousand)
  }

  lines: List<Line> = [
    Line { label: "Paper", amount: paper },
    Line { label: "Press setups", amount: Money(job.press.setup_cost) * usage.press.setups },
    Line { label: "Printing", amount: cost_of(usage.press.fed, job.press.cost_per_thousand) },
    Line { label: "Folder setups", amount: Money(job.folder.setup_cost) * usage.folder.setups },
    Line { label: "Folding", amount: cost_of(usage.folder.fed, job.folder.cost_per_thousand) },
    Line { label: "Binder setup", amount: Money(job.binder.setup_cost) * usage.binder.setups },
    Line { label: "Binding", amount: cost_of(usage.binder.fed, job.binder.cost_per_thousand) },
  ]

  lines + [Line { label: "Total", amount: lines.sum(line => line.amount) }]
}

// Whether `amount` is within half a cent of the exact cost.
spec fn is_cost_of(amount: Money, sheets: Int, per_thousand: Price) -> Bool {
  -500 <= amount.units * 1000 - sheets * per_thousand.units <= 500
}

fn cost_of(sheets: Int, per_thousand: Price) -> Money {
  Money(per_thousand).mul_div(sheets, 1000, :half_up) else panic("a job's ranges keep costs small")
}
