// Jobs that the tests share.
import ./job { Allowance, Job, Quantity, SectionSpec, Sheets, Terms }

pub fn terms(setup_sheets: Sheets, waste_percent: Allowance) -> Terms {
  Terms { setup_sheets, waste_percent, setup_cost: 40, cost_per_thousand: 10 }
}

// For 900 booklets, it prints 1,350 sheets of each section, folds 1,000 and binds 910.
pub fn leaflet(booklets: Quantity = 900, stock: Sheets = 5000) -> Job {
  Job {
    title: "Leaflet",
    booklets,
    sections: [
      SectionSpec { name: "cover", stock, paper_per_thousand: 100 },
      SectionSpec { name: "text", stock, paper_per_thousand: 50 },
    ],
    press: terms(100, 20),
    folder: terms(90, 0),
    binder: terms(10, 0),
    batch_size: 500,
  }
}
