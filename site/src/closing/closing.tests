import test_tabs { BrowserTab, css, open_tab, wait }
import ../rules/receipt { Payment }
import ../rules/sample
import ../rules/units { Mass }
import ../rules/weighing { Weighing }
import ../steps { account, choose, clear_the_stall, left, lose, open_with, ring_up, work_a_morning }

with test_tabs

test "a wheel's card says where its grams went, and what it earned" {
  tab = open_tab("/")
  work_a_morning(tab)
  tab.click("Closing")
  expect account(tab, "Hillside Tomme", ".grams") == ["600 g", "60 g", "90 g", "0 g", "1,050 g"]
  expect account(tab, "Hillside Tomme", ".cost") == ["$10.80", "$1.08", "$1.62", "$0.00", "$18.90"]
  expect account(tab, "Hillside Tomme", ".earned") == ["$4.50 earned"]
  expect account(tab, "Hillside Tomme", ".opening span")[0] == "It opened at 1,800 g"
  expect account(tab, "Hillside Tomme", "header small")
    == ["$18.00 taken, less $13.50 of cheese", "Really $24.00/kg, marked $30.00"]
  expect tab.texts(css(".totals dd"))
    == ["$22.20", "$10.56 cash, $11.64 card", "$13.40", "$2.70", "$6.10"]

  // A third of it sold, so that slice ends at 120°, where the tastings begin.
  sold = tab.attribute(css("[aria-label='Hillside Tomme'] path.share-sold"), "d") else ""
  tasted = tab.attribute(css("path.share-tasted"), "d") else ""
  expect sold.ends_with(" 43.30 25.00 L0 0 Z") and tasted.starts_with("M43.30 25.00")
}

test "a wheel that's only tasted loses money, and an open receipt is shown as unpaid" {
  tab = open_tab("/")
  lose(tab, "Taste", 50)
  ring_up(tab, "Creek Blue", "106")
  tab.click("Closing")
  expect account(tab, "Hillside Tomme", ".earned") == ["−$0.90 earned"]
  expect tab.is_visible("$0.00 cash, $0.00 card, $4.20 unpaid")
  expect tab.is_disabled("Close the market")
}

test "closing keeps the report, and the next market opens with what remained" {
  tab = open_tab("/")
  work_a_morning(tab)
  tab.click("Closing")
  tab.click("Close the market")
  expect tab.has_text(css("dialog"), "6 wheels haven't been weighed.")
  tab.click("Cancel")
  expect not tab.is_visible("Market")

  tab.click("Close the market")
  tab.click("Close it")
  expect tab.texts(css(".result dd")) == ["$6.10"] and tab.count(css(".account button")) == 0
  tab.click("Spreadsheet")
  expect tab.downloads()[0].text().contains("18.00,10.80,2.70,4.50")
  tab.type("Market", "The open market")
  expect account(tab, "Hillside Tomme", ".grams") == ["0 g", "0 g", "0 g", "0 g", "1,050 g"]
  tab.click("Till")
  expect tab.is_visible("Receipt 1") and left(tab) == "1,050 g left"
}

test "the spreadsheet has the same figures as the cards" {
  tab = open_tab("/")
  work_a_morning(tab)
  lose(tab, "Trim", 300)
  tab.click("Closing")
  tab.click("Spreadsheet")
  rows = tab.downloads()[0].text().replace(`"`, "").lines().map(row => "{row}")
  expect rows.size == 7
  expect rows[0].contains("Opening (g),Sold (g),Tasted (g),Trimmed (g),Counted difference (g)")
  expect rows[1] == "Hillside Tomme,1800,600,60,390,0,750,18.00,10.80,8.10,-0.90"
}

// The other tests mostly use the first wheel, which a control could get right by accident.
test "each control books its entry to the wheel that it was used on" {
  tab = open_tab("/")
  choose(tab, "Creek Blue")
  lose(tab, "Taste", 11)
  lose(tab, "Trim", 23)
  tab.type("Scale reads", "106")
  tab.click("Set aside")

  tab.click("Closing")
  tab.click("Weigh what's left of Creek Blue")
  tab.type("Piece 3", "101")
  tab.click("Record the count")
  expect account(tab, "Creek Blue", ".grams") == ["0 g", "11 g", "23 g", "5 g", "1,361 g"]
  expect account(tab, "Hillside Tomme", ".grams") == ["0 g", "0 g", "0 g", "0 g", "1,800 g"]
  tab.click("Spreadsheet")
  expect tab.downloads()[0].text().contains(`Blue,1400,0,11,23,5,1361,0.00,0.00,1.02,"-1.02"`)

  tab.click("Wheels")
  tab.click("Edit Creek Blue")
  tab.type("Price ($/kg)", "40")
  tab.click("Save")
  expect tab.texts(css("tbody tr:nth-child(4) > *"))[..5]
    == ["Creek Blue", "$40.00/kg", "$26.00/kg", "998 g", "120 g, 148 g, 95 g"]
}

fn shown_takings(tab: BrowserTab) -> Text { tab.texts(css(".totals dd"))[0] }

// A week later, this market takes 3 cents a gram and closes.
fn work_a_market(tab: BrowserTab, grams: Int) {
  wait(24h * 7)
  tab.click("Till")
  ring_up(tab, "Hillside Tomme", "{grams + 6}")
  tab.click("Paid by card")
  steps.close_market(tab)
}

test "undoing the closing shows the market that's open again, and not last week's" {
  tab = open_tab("/")
  work_a_market(tab, 100)
  work_a_market(tab, 200)
  tab.click("Undo")
  expect shown_takings(tab) == "$6.00" and tab.is_enabled("Close the market")
}

type Upset = another_closes | closing_is_undone | stall_is_cleared

test "the market that was picked stays up while it's on file, and then the open one does" {
  (upset, is_latest) =
    (each(Upset.another_closes, :closing_is_undone, :stall_is_cleared), each(true, false))
  (tab, other) = (open_tab("/"), open_tab("/"))
  work_a_market(other, 100)
  work_a_market(other, 200)
  tab.click("Closing")
  tab.type("Market", tab.texts(css("option"))[if is_latest { 1 } else { 2 }])
  (picked, label) = (shown_takings(tab), tab.value("Market"))
  expect picked == if is_latest { "$6.00" } else { "$3.00" }

  match upset {
    :another_closes => work_a_market(other, 300)
    :closing_is_undone => other.click("Undo")
    :stall_is_cleared => clear_the_stall(other)
  }

  is_gone = upset == :stall_is_cleared or (upset == :closing_is_undone and is_latest)
  expect tab.is_visible("Close the market") == is_gone
  if not is_gone { expect shown_takings(tab) == picked }
  if upset != :stall_is_cleared {
    expect tab.value("Market") == if is_gone { "" } else { label }
  }
}

test "a market that was worked in grams is reported in pounds, and earned the same" {
  var stall = sample.stall()
  stall.sell(1, :wedge, Weighing { reading: 606, wrapping: 6 })
  stall.pay(Payment { at: Clock.now(), method: :card }, 18.00)
  stall.record_loss(1, :uncut, 150, :trimming)
  stall.count(1, :uncut, Mass { grams: 620 })
  stall.close(Clock.now())
  stall.switch_to(:pounds)

  tab = open_with(stall)
  tab.click("Closing")
  tab.type("Market", tab.texts(css("option"))[1])
  expect account(tab, "Hillside Tomme", ".grams")
    == ["1.323 lb", "0.000 lb", "0.331 lb", "−0.044 lb", "2.359 lb"]
  expect account(tab, "Hillside Tomme", "header small")
    == ["$18.00 taken, less $13.14 of cheese", "Really $10.89/lb, marked $13.61"]

  tab.click("Spreadsheet")
  rows = tab.downloads()[0].text().replace(`"`, "").lines().map(row => "{row}")
  expect rows[0].ends_with(
    "Earnings ($),Opening (lb),Sold (lb),Tasted (lb),Trimmed (lb),Counted difference (lb),"
      + "Remaining (lb)"
  )

  expect rows[1]
    == "Hillside Tomme,1800,600,0,150,-20,1070,18.00,10.80,2.34,4.86,"
      + "3.968,1.323,0.000,0.331,-0.044,2.359"
}
