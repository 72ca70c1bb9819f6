import ./samples { title }

test "a page counts once, and is unchecked until something is found" {
  var ledger = Ledger()
  expect ledger.discover(title("A")) and ledger.discover(title("B")) and ledger.discover(title("C"))
  ledger.record(title("A"), Finding { verdict: :changed })
  ledger.record(title("B"), Finding { verdict: :unchanged })

  expect not ledger.discover(title("a"))
  expect ledger.totals() == Totals { changed: 1, unchanged: 1, unchecked: 1 }
}
