// The text that the commands print.
import unicode
import ./costs
import ./estimate { Estimate }
import ./job { Job, Money }

pub fn estimate_text(job: Job, estimated: Estimate) -> Text {
  quantities: List<List<Text>> = [
    ["Sheets of each section", "Start with"],
    ["Printing", estimated.quantities.to_print.with_commas()],
    ["Folding", estimated.quantities.to_fold.with_commas()],
    ["Binding", estimated.quantities.to_bind.with_commas()],
  ]

  var prices: List<List<Text>> = [["Cost", "Estimate"]]
  for line in costs.bill(job, estimated.usage) { prices.push([line.label, money(line.amount)]) }

  [heading(job), columns(quantities), columns(prices)].join("\n")
}

fn heading(job: Job) -> Text {
  sections = counted(job.sections.size, "section")
  "{job.title}: {counted(job.booklets, "booklet")} of {sections}\n"
}

fn money(amount: Money) -> Text { amount.text().with_commas() }

fn counted(count: Int, noun: Str) -> Text {
  "{count.with_commas()} {noun}{if count == 1 { "" } else { "s" }}"
}

// Lines up a column of labels on the left, and columns of numbers on the right.
fn columns(rows: [List<Text>]) -> Text {
  alignments = List.filled_by(rows[0].size, at => if at == 0 { unicode.Align.left } else { :right })
  unicode.format_table(rows, alignments)
}
