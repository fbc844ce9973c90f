// The figures of an invented group, and amendments and filings for them.

import random { Rng }
import recalc { Change, Entry, Machine }

pub const formulas: Str = embed "group.formulas"
pub const company_count = 2000
pub const year_count = 10
pub const entries_per_year = 36

pub fn load_figures(edit machine: Machine, edit rng: Rng) {
  for year in 0..year_count {
    for month in 0..12 {
      _ = machine.amend("exchange_rate", [year, month], any_exchange_rate(edit rng))
    }

    for band in 0..2 {
      _ = machine.amend("tax_rate", [year, band], any_tax_rate(edit rng, band))
    }

    _ = machine.amend("allowance_cap", [year], 300_000)

    // The group makes about 1,300,000,000 a year, so it's near enough to cross now and then.
    _ = machine.amend("threshold", [year], 1_100_000_000 + 50_000_000 * year)
  }

  for company in 0..company_count {
    _ = machine.amend("assets", [company], rng.below(3_000_000))
    _ = machine.amend("share_held", [company], rng.between(5001, 10_000))
    for year in 0..year_count {
      _ = machine.amend("elects", [company, year], rng.below(2))
      for n in 0..entries_per_year {
        _ = machine.amend("entry", [company, year, n], any_entry(edit rng))
      }
    }
  }
}

// The group's total is total 0, and company c's bill is total c + 1.
pub fn watch_totals(edit machine: Machine) {
  _ = machine.watch("group_total", [])
  for company in 0..company_count { _ = machine.watch("bill", [company]) }
}

// One amendment in 2,000 changes a rate, one in 20 is an election, and the rest correct an entry.
pub fn amend_something(edit machine: Machine, edit rng: Rng) -> List<Change> {
  (company, year) = (rng.below(company_count), rng.below(year_count))
  match rng.below(4000) {
    0 => machine.amend("exchange_rate", [year, rng.below(12)], any_exchange_rate(edit rng))
    1 => {
      band = rng.below(2)
      machine.amend("tax_rate", [year, band], any_tax_rate(edit rng, band))
    }
    2..=201 =>
      machine.amend("elects", [company, year], 1 - machine.figure("elects", [company, year]))
    else =>
      machine.amend("entry", [company, year, rng.below(entries_per_year)], any_entry(edit rng))
  }
}

pub table Filing | title: Str {
  transfer       | "a transfer between two companies"
  company_year   | "one company's 36 entries for a year"
  exchange_rates | "a year's 12 exchange rates"
  every_entry    | "all 720,000 entries"
}

pub fn any_filing(kind: Filing, machine: Machine, edit rng: Rng) -> List<Entry> {
  (company, year) = (rng.below(company_count), rng.below(year_count))
  match kind {
    :transfer => {
      other = (company + rng.between(1, company_count - 1)) % company_count
      (n, amount) = (rng.below(entries_per_year), rng.between(1, 500_000))
      [(company, -amount), (other, amount)].map(((whose, shift)) => {
        indexes: List<Int> = [whose, year, n]
        Entry { figure: "entry", indexes, value: machine.figure("entry", indexes) + shift }
      })
    }
    :company_year => new_entries(company, year, edit rng)
    :exchange_rates => List.filled_by(12, month => {
      Entry { figure: "exchange_rate", indexes: [year, month], value: any_exchange_rate(edit rng) }
    })
    :every_entry => {
      var entries = List<Entry>()
      for at in 0..company_count * year_count {
        entries.append(new_entries(at / year_count, at % year_count, edit rng))
      }

      entries
    }
  }
}

// Returns adjustments that come to the same as these entries, which each set a different figure.
pub fn as_adjustments(entries: [Entry], machine: Machine) -> List<Entry> {
  entries.map(entry => {
    amount = entry.value - machine.figure(entry.figure, entry.indexes)
    Entry.adjustment(entry.figure, entry.indexes, amount)
  })
}

fn new_entries(company: Int, year: Int, edit rng: Rng) -> List<Entry> {
  List.filled_by(entries_per_year, n => {
    Entry { figure: "entry", indexes: [company, year, n], value: any_entry(edit rng) }
  })
}

// About three years in ten make a loss.
fn any_entry(edit rng: Rng) -> Int { rng.between(-450_000, 500_000) }

fn any_exchange_rate(edit rng: Rng) -> Int { rng.between(800_000, 900_000) }

fn any_tax_rate(edit rng: Rng, band: Int) -> Int { 1700 + 600 * band + rng.below(400) }
