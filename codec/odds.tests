type Symbol = Int where 0 <= it < 32

// A symbol and how many times in a row it's seen.
type Runs = List<(Symbol, u8)> where it.size <= 8

fn trained(runs: Runs) -> Odds<32> {
  var odds = Odds<32>.even()
  for (symbol, count) in runs {
    for _ in 0..count { odds.learn(Target<32>.of(symbol)) }
  }

  odds
}

// A symbol with no width couldn't be written, and a gap or an overlap would be read wrongly.
fn expect_tiling<n>(spans: Spans<n>) {
  var end = 0, scratch = Scratch<n>.new()
  for symbol in 0..n {
    span = spans.of(symbol, edit scratch)
    expect span.start == end and span.end > end and spans.widths()[symbol] == span.end - end
    end = span.end
    expect spans.symbol_at(span.start) == symbol and spans.symbol_at(end - 1) == symbol
  }

  expect end == total
}

test "the spans cover every point once, whatever was learned" (a: Runs, b: Runs) {
  expect_tiling(trained(a).spans())
  expect_tiling(trained(a).average_with(trained(b)))
}

test "a long run of one symbol gives it nearly everything, and leaves room for the others" {
  symbol = each(0, 7, 15)
  var odds = Odds<16>.even()
  for _ in 0..3000 { odds.learn(Target<16>.of(symbol)) }
  expect_tiling(odds.spans())
  expect odds.spans().widths()[symbol] > total * 99 / 100
  expect odds.lanes[0] == rate_mark + settled_rate
}

test "new odds learn from the first symbol" {
  expect trained([(5, 1)]).spans().widths()[5] > total / 2
}

test "symbols read back as the odds change" (symbols: List<Symbol>) {
  var writer = Writer.new(), odds = Odds<32>.even(), scratch = Scratch<32>.new()
  for symbol in symbols {
    odds.learn(odds.spans().write(symbol, edit writer, edit scratch))
  }

  bytes = range_coder.padded(writer.finish())
  var reader = Reader.new(bytes)
  odds = Odds<32>.even()
  for symbol in symbols {
    (found, target) = odds.spans().read(edit reader, edit scratch)
    expect found == symbol and target == Target<32>.of(symbol)
    odds.learn(target)
  }
}
