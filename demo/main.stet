// Finds the formula behind a print shop's price list. Each line of the list has a size, a paper
// and then a price for each kind of delivery.
import csv
import gridformula { Grid, Rounding, Row, explain }

type Money = Decimal(2)

data NotAPrice { text: Text }

const price_list: Str = embed "prices.csv"

fn read_cents(text: Str) -> Int? {
  if text.is_empty() { return none }
  (Money.read(text) else fail NotAPrice { text }).units
}

fn read_grid(text: Str) -> Grid {
  lines = csv.rows(text, ',')
  var rows = List<Row>()
  for line in lines[1..] {
    for column in 2..line.size {
      labels: List<Text> = [line[0], line[1], lines[0][column]]
      rows.push(Row { labels, amount: read_cents(line[column]) })
    }
  }

  Grid.from_rows(["Size", "Paper", "Delivery"], rows, places: 2)
}

fn main() {
  grid = read_grid(price_list)

  // We don't know how the shop rounded, so we offer two guesses.
  to_five_cents = Rounding { step: 5 }
  up_to_99_cents = Rounding { step: 100, mode: :ceiling, ending: 99 }
  description = explain(grid, [to_five_cents, up_to_99_cents])

  match description {
    :rules(rules) => Console.print("{grid.size()} prices come down to {rules.size()} entries.\n")
    :original(_) => Console.print("Nothing is shorter than the list itself.\n")
  }

  Console.print("{description}")
}
