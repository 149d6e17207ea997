type Symbol = Int where 0 <= it < 32

// A symbol and how many times in a row it's seen.
type Runs = List<(Symbol, u8)> where it.size <= 8

fn trained(runs: Runs) -> Odds<32> {
  var odds = Odds<32>.even()
  for (symbol, count) in runs {
    for _ in 0..count { odds.learn(symbol) }
  }

  odds
}

// A symbol with no width couldn't be written, and a gap or an overlap would be read wrongly.
fn expect_tiling<n>(spans: Spans<n>) {
  var end = 0
  for symbol in 0..n {
    span = spans.of(symbol)
    expect span.start == end and span.width >= 1 and spans.widths()[symbol] == span.width
    end += span.width
    expect spans.symbol_at(span.start) == symbol and spans.symbol_at(end - 1) == symbol
  }

  expect end == total
}

test "the spans cover every point once, whatever was learned" (a: Runs, b: Runs) {
  expect_tiling(trained(a).spans())
  expect_tiling(trained(a).average_with(trained(b)))
}

test "a long run of one symbol gives it nearly everything, and leaves room for the others" {
  symbol = each(0, 7, 15)
  var odds = Odds<16>.even()
  for _ in 0..3000 { odds.learn(symbol) }
  expect_tiling(odds.spans())
  expect odds.spans().of(symbol).width > total * 99 / 100
  expect odds.lanes[0] == settled_rate
}

test "new odds learn from the first symbol" {
  expect trained([(5, 1)]).spans().of(5).width > total / 2
}

test "symbols read back as the odds change" (symbols: List<Symbol>) {
  var writer = Writer.new(), odds = Odds<32>.even()
  for symbol in symbols {
    odds.spans().write(symbol, edit writer)
    odds.learn(symbol)
  }

  bytes = writer.finish()
  var reader = Reader.new(bytes)
  odds = Odds<32>.even()
  for symbol in symbols {
    expect odds.spans().read(edit reader) == symbol
    odds.learn(symbol)
  }
}
