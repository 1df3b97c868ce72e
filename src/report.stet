// The text that the commands print.
import unicode
import ./estimate
import ./job { Job }

pub fn estimate_text(job: Job) -> Text {
  quantities = estimate.starting_quantities(job)
  rows: List<List<Text>> = [
    ["Sheets of each section", "Start with"],
    ["Printing", quantities.to_print.with_commas()],
    ["Folding", quantities.to_fold.with_commas()],
    ["Binding", quantities.to_bind.with_commas()],
  ]

  heading =
    "{job.title}: {counted(job.booklets, "booklet")} of {counted(job.sections.size, "section")}"
  "{heading}\n\n{columns(rows)}"
}

fn counted(count: Int, noun: Str) -> Text {
  "{count.with_commas()} {noun}{if count == 1 { "" } else { "s" }}"
}

// Lines up a column of labels on the left, and columns of numbers on the right.
fn columns(rows: [List<Text>]) -> Text {
  alignments = List.filled_by(rows[0].size, at => if at == 0 { unicode.Align.left } else { :right })
  unicode.format_table(rows, alignments)
}
