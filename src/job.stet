// A job, as its file describes it: what's ordered, and what the estimator allows for each stage.
import json { Json }

// These ranges are far beyond any real job, and keep every total within an Int.
pub const max_sheets = 100_000_000
pub const max_sections = 1000

pub type Sheets = Int where 0 <= it <= max_sheets
pub type Quantity = Int where 1 <= it <= max_sheets
pub type Percent = Decimal(2)
pub type Allowance = Percent where 0 <= it <= 99
pub type Money = Decimal(2)
pub type Price = Money where 0 <= it <= 100_000
pub type Name = Text where is_name(it), "must be one line of text that isn't blank"

// What a Percent's `units` are at 100%.
pub const whole = 10_000

// The stages, in the order that a sheet goes through them, with the words that the user sees.
pub table Stage | title: Str | work: Str {
  press         | "Printing" | "printing"
  folder        | "Folding"  | "folding"
  binder        | "Binding"  | "binding"
}

// One sheet makes one copy of a section.
pub data SectionSpec {
  name: Name,
  stock: Sheets,  // All the paper there is for this section, including top-ups.
  paper_per_thousand: Price,
}

// The binder counts in sets, which have one sheet of each section.
pub data Terms {
  setup_sheets: Sheets,      // These are spoiled each time that a machine is set up.
  waste_percent: Allowance,  // This is allowed on the sheets that follow them.
  setup_cost: Price,
  cost_per_thousand: Price,  // This is paid on all that's fed in, whether or not it's spoiled.
}

pub fn Terms.at_rate(self, waste_percent: Allowance) -> Terms {
  claim result.waste_percent == waste_percent and result.setup_sheets == @setup_sheets

  Terms { ..self, waste_percent }
}

// How the worker learns from the waste that the counts show.
pub data Learning {
  after: Quantity = 1000,       // A stage counts this many sheets before its waste is believed.
  jam_percent: Allowance = 20,  // A batch that loses more than this and its allowance is a jam.
}

pub type SectionSpecs = List<SectionSpec>
  where 1 <= it.size <= max_sections, "must have 1 to 1000 sections"

pub data Job {
  title: Name,
  booklets: Quantity,
  sections: SectionSpecs,
  press: Terms,
  folder: Terms,
  binder: Terms,
  presses: Quantity = 1,
  folders: Quantity = 1,
  batch_size: Quantity = 250,  // A machine reports a count after at most this many sheets.
  // A top-up aims this many booklets over, so that a little more waste is covered.
  cushion: Sheets = 0,
  learning: Learning? = none,  // Without it, waste is always forecast at the allowances.
  // A batch that loses more than this and its allowance is thrown out whole.
  scrap_percent: Allowance? = none,
} where has_distinct_names(sections), "two sections have the same name"

pub Job is Json { null_is_none = false }

pub fn Job.terms(self, stage: Stage) -> read Terms {
  match stage {
    :press => @press
    :folder => @folder
    :binder => @binder
  }
}

// Each section's position in the job, by its name.
pub fn Job.section_positions(self) -> Map<Text, Int> {
  var positions = Map<Text, Int>()
  for at, section in @sections { positions[section.name] = at }
  positions
}

fn is_name(text: Str) -> Bool {
  not text.is_blank() and text.char_list().all(c => not c.is_unsafe_to_print())
}

fn has_distinct_names(sections: [SectionSpec]) -> Bool {
  Set.of(sections.map(section => section.name)).size == sections.size
}
