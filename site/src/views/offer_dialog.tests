import json
import random
import test_tabs { BrowserTab, css, open_blank_tab }
import ../rules/books { Books }
import ../rules/entries { Offer }
import ../sample_entries { first_week_offer, march_1, part_on }
import ../visits { begin_offer, cash_steps, open_with, saved_books }

with test_tabs

fn begin_atlas() -> BrowserTab {
  tab = open_with(Books { first_day: march_1 })
  begin_offer(tab, "Atlas")
  tab.type("Hours of work", "60")
  tab.type("Fee", "3000")
  tab.type("Deadline", "2027-03-26")
  tab
}

fn add_part(tab: BrowserTab, amount: Str, due: Text? = none) {
  tab.click("Add a part payment")
  row = tab.count(css(".part"))
  tab.type("Amount of part payment {row}", amount)
  if due is some(date) { tab.type("Date of part payment {row}", date) }
}

fn balance(tab: BrowserTab) -> Text { tab.texts(css(".balance")).join("") }

test "part payments come out of the fee, and the balance can be nothing but no less" {
  set_time_limit(120s)
  tab = begin_atlas()
  add_part(tab, "30%")
  add_part(tab, "600", due: "2027-03-15")
  expect balance(tab) == "Balance: $1,500"
  tab.click("Save")
  expect saved_books(tab).offers[0].parts == [part_on(1, 900), part_on(15, 600)]
  expect tab.texts(css(".summary dd"))[..4] == ["$3,000", "all in by Apr 25", "60 h", "at $50/h"]
  expect cash_steps(tab) == ["Mar 1: $900", "Mar 15: $1,500", "Apr 25: $3,000"]

  tab.click("Edit Atlas")
  tab.type("Fee", "1499")
  expect balance(tab) == "The payments are $1 over the fee."
  tab.click("Save")
  expect tab.texts(css("dialog .alert"))
    == ["The payments are $1 over the fee. The balance can't be negative."]
  expect saved_books(tab).offers[0].fee == 3000

  tab.type("Fee", "1500")
  expect balance(tab) == "Balance: $0"
  tab.click("Save")
  expect cash_steps(tab) == ["Mar 1: $900", "Mar 15: $1,500"]
}

test "a percentage is saved as an amount, rounded down to the cent" {
  tab = begin_atlas()
  add_part(tab, "50%")
  tab.type("Fee", "1000.01")
  expect balance(tab) == "Balance: $500.01"
  tab.click("Save")
  expect saved_books(tab).offers[0].parts == [part_on(1, 500)]
}

test "a part payment is above zero, and is due from the plan's first day to three years off" {
  set_time_limit(180s)
  no_amount = "Enter an amount above 0 and up to 100,000,000, or a percentage of the fee."
  (amount, due, refusal) = each(
    ("0", "2027-03-01", no_amount),
    ("", "2027-03-01", no_amount),
    ("-5%", "2027-03-01", no_amount),
    ("12,50", "2027-03-01", "This isn't valid."),
    ("5", "", "Enter the day that it's due."),
    (
      "5",
      "2027-02-28",
      "That date is before the plan starts. If it's in your cash, enter it as already paid.",
    ),
    ("5", "2030-03-01", "That date is more than three years off. Check its year."),
    ("0.01", "2030-02-28", ""),
  )
  tab = begin_atlas()
  add_part(tab, "100")
  add_part(tab, amount, due: due)
  tab.click("Save")
  if refusal.is_empty() {
    expect tab.is_visible("all in by Feb 28, 2030")
  } else {
    expect tab.texts(css("dialog .alert")) == ["Part payment 2: {refusal}"]
    expect saved_books(tab).offers.is_empty()
  }
}

test "a part payment's date starts as the job's start, or the plan's first day if that's later" {
  (start, due) =
    each(("2027-03-08", "2027-03-08"), ("2027-02-20", "2027-03-01"), ("", "2027-03-01"))
  tab = begin_atlas()
  tab.type("Start", start)
  tab.click("Add a part payment")
  expect tab.value("Date of part payment 1") == due and balance(tab) == "Balance: $3,000"
}

test "there can be six part payments on one day, and any of them can be removed" {
  tab = begin_atlas()
  for amount in 1..=6 { add_part(tab, "{amount}") }
  expect tab.is_disabled("Add a part payment")
  tab.double_click("Remove part payment 2")
  expect not tab.is_disabled("Add a part payment")
  tab.click("Save")
  expect saved_books(tab).offers[0].parts.map(it => it.amount.units) == [100, 300, 400, 500, 600]
}

test "what's already paid comes out of the fee, and isn't added to her cash" {
  tab = begin_atlas()
  expect tab.value("Already paid") == "0.00"
  tab.type("Already paid", "-1")
  tab.click("Save")
  expect tab.is_visible("Enter what's already paid, from 0 to 100,000,000.")
  tab.type("Already paid", "3000.01")
  tab.click("Save")
  expect tab.has_text(css("dialog .alert"), "$0.01 over the fee")
  tab.type("Already paid", "1000")
  expect balance(tab) == "Balance: $2,000"
  tab.click("Save")
  expect cash_steps(tab) == ["Apr 25: $2,000"]
}

// Her one offer is Atlas, and her browser is in this language.
fn open_in(language: Str) -> BrowserTab {
  offers: List<Offer> = [first_week_offer(11, "Atlas", 3000, 0)]
  tab = open_blank_tab()
  tab.set_language(language)
  tab.visit("/")
  tab.store(:local, "books", json.encode(Books { first_day: march_1, offers }))
  tab.reload()
  tab
}

test "a part payment that could be two numbers is refused, and says so" {
  set_time_limit(120s)
  tab = open_in("de-DE")
  tab.click("Edit Atlas")
  add_part(tab, "1.500")
  expect balance(tab) == "Balance: –"
  tab.click("Save")
  expect tab.texts(css("dialog .alert"))
    == ["Part payment 1: That could be two numbers. Write 1500 or 1.5."]
  expect saved_books(tab).offers[0].parts.is_empty()
}

test "a part payment can be written as her language does, and is the same when it's saved again" {
  set_time_limit(120s)
  (language, fee, typed, cents) = each(
    ("de-DE", "3000", "1500,50", 1500_50),
    ("de-DE", "3000", "30%", 900_00),
    ("en-IN", "4,00,000", "1,00,000", 100_000_00),
    ("en-US", "3000", " 1,000.5 ", 1000_50),
  )
  tab = open_in(language)
  tab.click("Edit Atlas")
  tab.type("Fee", fee)
  add_part(tab, typed)
  tab.click("Save")
  expect saved_books(tab).offers[0].parts.map(it => it.amount.units) == [cents]
  tab.click("Edit Atlas")
  tab.type("Job", "World atlas")
  tab.click("Save")
  expect saved_books(tab).offers[0].parts.map(it => it.amount.units) == [cents]
  expect tab.is_visible("Edit World atlas")
}

test "a percentage has a decimal point and thousands commas, whatever her language" {
  set_time_limit(120s)
  no_amount = "Enter an amount above 0 and up to 100,000,000, or a percentage of the fee."
  (language, typed, refusal): (Str, Str, Text) = each(
    ("de-DE", "12.5%", ""),
    ("de-DE", "12,5%", "Part payment 1: {no_amount}"),
    ("en-US", "1,000%", "The payments are $27,000 over the fee. The balance can't be negative."),
  )
  tab = open_in(language)
  tab.click("Edit Atlas")
  add_part(tab, typed)
  tab.click("Save")
  if refusal.is_empty() {
    expect saved_books(tab).offers[0].parts == [part_on(1, 375)]
  } else {
    expect tab.texts(css("dialog .alert")) == [refusal]
    expect saved_books(tab).offers[0].parts.is_empty()
  }
}

test "what's typed in a part payment stays with it as others are added and removed" {
  set_time_limit(120s)
  tab = open_in("de-DE")
  tab.click("Edit Atlas")
  for typed in ["1.500", "30%", "12,50", "1.500"] { add_part(tab, typed) }
  tab.click("Remove part payment 1")
  tab.click("Save")
  expect tab.texts(css("dialog .alert"))
    == ["Part payment 3: That could be two numbers. Write 1500 or 1.5."]
  tab.type("Amount of part payment 3", "1500")
  tab.press("enter")
  expect saved_books(tab).offers[0].parts.map(it => it.amount.units) == [900_00, 12_50, 1500_00]
  expect not tab.has_text(css("body"), "You had typed")
}

// Digits in groups, with the marks that various languages put between them.
fn drawn_amount(edit rng: random.Rng) -> Text {
  var text = "{1 + rng.below(12)}"
  for _ in 0..rng.below(3) {
    text.add([".", ",", ".", ",", " ", "'"][rng.below(6)])
    text.add(["5", "00", "50", "000", "500"][rng.below(5)])
  }

  text
}

// Saves the form, and returns how much of the fee isn't in the balance, or none if it's refused.
fn save_and_undo(tab: BrowserTab) -> Int? {
  tab.click("Save")
  if tab.is_visible("Cancel") {
    tab.click("Cancel")
    return none
  }

  offer = saved_books(tab).offers[0]
  tab.click("Undo")
  offer.fee.units - offer.balance().units
}

test "in any language, a part payment is read or refused just as what's already paid is" {
  set_time_limit(180s)
  (seed, language) = each((1, "de-DE"), (2, "fr-FR"), (3, "en-IN"), (4, "de-CH"), (5, "ar-EG"))
  var rng = random.new(u64(seed))
  tab = open_in(language)
  tab.click("Edit Atlas")
  tab.type("Fee", "100000000")
  tab.click("Save")
  odd: List<Text> = ["12,50", "1.005", "1.000,50", "١٢٣٫٥", "1e3", "lots"]
  for typed in odd + List.filled_by(10, _ => drawn_amount(edit rng)) {
    tab.click("Edit Atlas")
    tab.type("Already paid", typed)
    already_paid = save_and_undo(tab)
    tab.click("Edit Atlas")
    add_part(tab, typed)
    expect (typed, save_and_undo(tab)) == (typed, already_paid)
  }
}
