import csv
import ../rules/report { Report, Share }
import ../rules/units { Unit }

// Unlike a reading, a share can be negative.
type SignedPounds = Decimal(3)

// It begins with the mark that tells Excel it's UTF-8.
pub fn to_csv(report: Report, unit: Unit) -> Text {
  var sheet = csv.Writer.for_people(',', [:words])
  for title in ["Cheese", "Opening (g)"] { sheet.write_cell(title) }
  for share in Share.all { sheet.write_cell("{share.label} (g)") }
  for title in ["Takings", "Cost of sales", "Cost of losses", "Earnings"] {
    sheet.write_cell("{title} ($)")
  }

  if unit == :pounds {
    sheet.write_cell("Opening (lb)")
    for share in Share.all { sheet.write_cell("{share.label} (lb)") }
  }

  sheet.end_row()

  for account in report.accounts {
    sheet.write_cell(account.cheese.name)
    sheet.write_cell("{account.opening}")
    for share in Share.all { sheet.write_cell("{account.grams(share)}") }
    for amount in [account.takings, account.cost(:sold), account.losses(), account.earnings()] {
      sheet.write_cell("{amount}")
    }

    if unit == :pounds {
      sheet.write_cell(in_pounds(account.opening))
      for share in Share.all { sheet.write_cell(in_pounds(account.grams(share))) }
    }

    sheet.end_row()
  }

  "\u{feff}{sheet.take_text()}"
}

fn in_pounds(grams: Int) -> Text { "{SignedPounds.units(Unit.pounds.of_grams(grams))}" }
