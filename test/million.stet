// Amends the demo's calculation of about a million calls many times. Every total is compared with
// the same rules written directly in Stet, and the work that was done is counted.

import random
import recalc { Machine }
import ../test_support/checking { Wrong }

const formulas: Str = embed "../demo/group.formulas"
const company_count = 2000
const invoices_each = 12 * 25

data Books { invoices: List<Int>, is_exempt: List<Bool>, vat_rate: Int = 0, threshold: Int = 0 }

fn Books.bills(self) -> List<Int> {
  tax_rate = if @invoices.sum() > @threshold { 2500 } else { 1900 }
  List.filled_by(company_count, company => {
    own = @invoices[company * invoices_each..(company + 1) * invoices_each]
    tax = if @is_exempt[company] { 0 } else { own.sum() * tax_rate / 10_000 }
    tax + own.sum(amount => (amount * @vat_rate + 5000) / 10_000)
  })
}

fn compare(machine: Machine, books: Books) {
  bills = books.bills()
  for total, expected in [bills.sum()] + bills {
    if machine.outcome(total) != :value(expected) { fail Wrong { what: machine.name(total) } }
  }
}

fn set_invoice(edit machine: Machine, edit books: Books, at: Int, amount: Int) {
  books.invoices[at] = amount
  _ = machine.amend("invoice", [at / invoices_each, at / 25 % 12, at % 25], amount)
}

fn main() {
  var rng = random.new(1), machine = Machine(recalc.compile(formulas))
  var books = Books {
    invoices: List.filled(company_count * invoices_each, 0),
    is_exempt: List.filled(company_count, false),
    vat_rate: 2000,
  }

  for (name, value) in [("small_group_rate", 1900), ("large_group_rate", 2500), ("vat_cap", 9000)] {
    _ = machine.amend(name, [], value)
  }

  _ = machine.amend("vat_standard_rate", [], books.vat_rate)
  for at in 0..books.invoices.size {
    set_invoice(edit machine, edit books, at, rng.below(500_000))
  }

  var start = Clock.monotonic()
  _ = machine.watch("group_bill", [])
  for company in 0..company_count { _ = machine.watch("bill", [company]) }
  Console.print("{machine.call_count()} calls: {Clock.monotonic() - start}")
  compare(machine, books)

  start = Clock.monotonic()
  for _ in 0..2000 {
    set_invoice(edit machine, edit books, rng.below(books.invoices.size), rng.below(500_000))
    work = machine.work()
    if work.rerun + work.checked + work.marked + work.searched + work.reordered > 200 {
      fail Wrong { what: "an invoice took {work}" }
    }
  }

  Console.print("an invoice: {(Clock.monotonic() - start) / 2000}")
  compare(machine, books)

  for _ in 0..2000 {
    company = rng.below(company_count)
    books.is_exempt[company] = not books.is_exempt[company]
    _ = machine.amend("is_exempt", [company], Int(books.is_exempt[company]))
  }

  // The group is now exactly at the threshold, so one more penny changes every company's rate.
  books.threshold = books.invoices.sum()
  _ = machine.amend("large_group_threshold", [], books.threshold)
  compare(machine, books)
  set_invoice(edit machine, edit books, 0, books.invoices[0] + 1)
  compare(machine, books)

  start = Clock.monotonic()
  books.vat_rate = 2100
  _ = machine.amend("vat_standard_rate", [], books.vat_rate)
  Console.print("{machine.work().rerun} calls rerun: {Clock.monotonic() - start}")
  compare(machine, books)
}
