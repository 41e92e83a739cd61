// Each line's water is its place in the ledger, counting from 1.
fn with_lines(count: Int) -> Ledger {
  var ledger = Ledger()
  for water in 1..=count { ledger.write(0, :agnes, :fed, Paste { water }) }
  ledger
}

test "a full ledger drops its oldest line for each new one" {
  (written, oldest) = each((1, 1), (100, 1), (101, 2), (250, 151))
  entries = with_lines(written).entries
  expect entries.size == written - oldest + 1
  for index, entry in entries {
    expect entry.number == oldest + index and entry.paste.water == oldest + index
  }
}

test "moving nothing takes no line, and costs a full ledger none" {
  var ledger = with_lines(100)
  ledger.write(0, :agnes, :discarded, Paste {})
  expect ledger == with_lines(100)
}
