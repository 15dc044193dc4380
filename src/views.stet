// The replies to requests that only read.
import ./actions
import ./ballots
import ./carvers { Carver }
import ./drawing { in_columns }
import ./market { Market, Side }
import ./pieces { Piece, PieceId }
import ./players { Name }
import ./protocol { Query, Verb }
import ./refusal { Refusal }
import ./shares
import ./space { Axis, Region }
import ./state { State }
import ./stone { Grain }

const max_orders_shown = 5

// `viewer` is none for a guest. `beat` is how long a beat lasts.
pub fn answer(state: State, viewer: Name?, query: Query, beat: Duration) -> Text {
  lines = match query {
    :help => commands()
    :me => account(state, viewer else fail Refusal.not_signed_in)
    :rules => [how_to_play()]
    :top => richest(state)
    :carvers => price_list()
    :yard => yard(state, viewer, beat)
    :look(id) => look(state, viewer, id, beat)
  }

  lines.join("\n")
}

fn commands() -> List<Text> {
  in_columns(Verb.all.map(verb => ["{verb.form}", "{verb.summary}"]))
    + ["For example:  lamp 1 c4/1    buy 1 10 at 300    saw 1 after column d"]
}

fn how_to_play() -> Text {
  """
    Boulders arrive sealed, with straight veins of jade and flat cracks inside.
    Each has {shares.per_piece} shares, and the dealer starts with them all.
    1. Look. A lamp costs {actions.lamp_fee}, and only you see what it shows. Light goes further
       in jade than in rock, and stops at a crack. It's free to show another player
       what you've seen of a piece so far. They keep it, and may show it onward.
    2. Trade. An order takes the best prices within your limit, and the rest of it
       waits. You have one order on a piece, so a new one replaces the old.
       You can also give shares to another player for nothing, unless you have
       them on offer. They're then theirs to vote, sell, give or collect on.
    3. Vote. The most shares decide where to saw, or when to carve. If nobody
       votes, the foreman halves a piece until it fits the carvers' bench.
       It's free to appraise a piece: that ranks the choices by the most that a
       share could collect after each, counting stone you haven't seen as rock.
    4. Watch the blade. Each stroke shows a line of both faces, and the dealer
       doesn't think again until the cut is done. Be quicker than he is.
    5. Collect. Your shares carry over to both halves of a cut, and each pays a
       hundredth of what the carvers bid for the flawless blocks in its piece.
    More pieces mean more sales, but a cut through a large block ruins it.
    """
}

fn richest(state: State) -> List<Text> {
  var rows: List<List<Text>> = [["player", "coins"]]
  for (name, player) in state.players.all_by(it => it.coins).reversed().limit(10).to_list() {
    rows.push([name, "{player.coins}"])
  }

  in_columns(rows)
}

fn account(state: State, name: Name) -> List<Text> {
  player = state.player(name)
  promised = state.promised_by(name)
  var lines: List<Text> = ["{name} has {player.coins} coins."]
  if promised > 0 { lines.push("{promised} of them are set aside for bids.") }

  for (id, piece) in state.pieces.all().to_list() {
    held = piece.market.register.held_by(:player(name))
    if held > 0 { lines.push("#{id}: {held.with_noun("share", "shares")}") }
    if piece.market.order_of(name) is some(order) {
      lines.push("#{id}: waiting to {order.terms()}")
    }
  }

  if not player.receipts.is_empty() { lines.push("Lately:") }
  lines + player.receipts.map(receipt => "  {receipt.text}")
}

fn price_list() -> List<Text> {
  jades = Grain.all.filter(grain => grain.is_jade())
  heading: List<Text> = ["carver", "makes", "block"]
  var rows: List<List<Text>> = [heading + jades.map(grain => "{grain.symbol} {grain.name}")]
  for carver in Carver.all {
    about: List<Text> = [carver.title, carver.ware, "{carver.long}x{carver.wide}x{carver.thick}"]
    rows.push(about + jades.map(grain => "{carver.rate * grain.grade * shares.coins_per_string}"))
  }

  in_columns(rows) + [
    "Prices are for each cell. A block has to be all jade, and may lie any way up.",
    "They take pieces of up to {ballots.bench_size} cells, and each buys at most one block from a piece.",
  ]
}

fn yard(state: State, viewer: Name?, beat: Duration) -> List<Text> {
  if state.pieces.size() == 0 { return ["The yard is empty. A boulder is on its way."] }

  var rows: List<List<Text>> = [["piece", "skin", "size", "bid", "ask", "yours", "now"]]
  for (id, piece) in state.pieces.all().to_list() {
    held = if viewer is some(name) { piece.market.register.held_by(:player(name)) } else { 0 }
    rows.push([
      "#{id}",
      piece.origin.name,
      dimensions(piece.region),
      best_price(piece.market, :sell),
      best_price(piece.market, :buy),
      "{held}",
      status(piece, beat),
    ])
  }

  in_columns(rows)
}

fn look(state: State, viewer: Name?, id: PieceId, beat: Duration) -> List<Text> {
  piece = state.piece(id)
  var lines: List<Text> = [
    "#{id} is {dimensions(piece.region)}, with {piece.origin.name} skin: {piece.origin.reputation()}.",
  ]
  lines.append(drawing.layers(state.chart_for(viewer, piece.boulder), piece.region))
  lines.push(drawing.legend())
  lines.append(market_report(piece.market))
  lines.push("Now: {status(piece, beat)}")
  if piece.stage is :voting(ballot) {
    tally =
      ballot.tally(piece.market.register).map((choice, count) => "{count} to {choice.label()}")
    lines.push("Votes: {if tally.is_empty() { "none" } else { tally.join(", ") }}")
    lines.push("As it stands: {ballot.outcome(piece.region, piece.market.register).label()}")
  }

  lines
}

fn status(piece: Piece, beat: Duration) -> Text {
  match piece.stage {
    :voting(ballot) => "vote closes within {beat * ballot.beats_left}"
    :sawing(cut, done) => "sawing {cut.label()}, {done}/{cut.stroke_count(piece.region)}"
  }
}

fn market_report(market: Market) -> List<Text> {
  holders = market.register.holdings.entry_list().sorted_by(entry => -entry.value)
  [
    "Holders: {holders.map(entry => "{entry.key.label()} {entry.value}").join(", ")}",
    "For sale: {offers_to(market, :buy)}",
    "Wanted: {offers_to(market, :sell)}",
  ]
}

// The best offers for someone who wants to take this side.
fn offers_to(market: Market, side: Side) -> Text {
  orders = market.orders
    .filter(order => order.side != side)
    .sorted_by(order => if side is :buy { order.limit } else { -order.limit })
  var offers = orders.first_items(max_orders_shown)
    .map(order => "{order.owner} {order.count} at {order.limit}")
  if orders.size > max_orders_shown { offers.push("{orders.size - max_orders_shown} more") }
  if market.dealer_price(side) is some(price) {
    stock = market.register.held_by(:dealer)
    offers.push(
      if side is :buy { "dealer {stock} from {price} up" } else { "dealer any at {price}" }
    )
  }

  if offers.is_empty() { "none" } else { offers.join(", ") }
}

fn best_price(market: Market, side: Side) -> Text {
  if market.best_for(side) is some(fill) { "{fill.price}" } else { "-" }
}

fn dimensions(region: Region) -> Text { Axis.all.map(axis => "{region.length(axis)}").join("x") }
