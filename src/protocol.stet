// Turns a line from a client into a request.
import ./ballots { Choice }
import ./cuts { Cut }
import ./market { Count, Price, Side }
import ./pieces { PieceId }
import ./players { Name }
import ./refusal { Refusal }
import ./space { Axis, Cell }

pub type Request =
  | join(Name)
  | login(Name, key: Text)
  | query(Query)
  | appraise(PieceId)
  | act(Action)
  | follow_news(Bool)
  | quit

// A request that only reads.
pub type Query = help | rules | me | top | carvers | yard | look(PieceId)

// A request that changes the game, which only a player can make.
pub type Action =
  | lamp(PieceId, Cell)
  | order(PieceId, Side, Count, limit: Price)
  | cancel(PieceId)
  | vote(PieceId, Choice)
  | show(PieceId, partner: Name)
  | give(PieceId, Count, partner: Name)

pub spec fn Action.piece(self) -> PieceId {
  match self {
    :lamp(id, _) | :order(id, _, _, _) | :cancel(id) | :vote(id, _) | :show(id, _) => id
    :give(id, _, _) => id
  }
}

// Whether it may be refused when memory is short. Trading and voting have to go on.
pub fn Action.needs_room(self) -> Bool {
  match self {
    :lamp(_, _) | :show(_, _) => true
    :order(_, _, _, _) | :cancel(_) | :vote(_, _) | :give(_, _, _) => false
  }
}

pub table Verb | form: Str                    | summary: Str {
  join         | "join NAME"                  | "become a player, and get your key"
  login        | "login NAME KEY"             | "come back as that player"
  yard         | "yard"                       | "list the pieces in the yard"
  look         | "look PIECE"                 | "draw a piece, with its holders, orders and votes"
  lamp         | "lamp PIECE CELL"            | "shine a lamp in at a surface cell"
  show         | "show PIECE to NAME"         | "give a player all that you've seen of a piece"
  appraise     | "appraise PIECE"             | "what each choice could pay, by what you've seen"
  buy          | "buy PIECE COUNT at PRICE"   | "buy shares for at most that each"
  sell         | "sell PIECE COUNT at PRICE"  | "sell shares for at least that each"
  cancel       | "cancel PIECE"               | "withdraw your waiting order"
  give         | "give PIECE COUNT to NAME"   | "give a player some of your shares, for nothing"
  saw          | "saw PIECE after AXIS PLACE" | "vote for a cut after a column, row or layer"
  carve        | "carve PIECE"                | "vote to send a piece to the carvers"
  carvers      | "carvers"                    | "what the carvers want, and what they pay"
  me           | "me"                         | "your coins, shares, orders and receipts"
  top          | "top"                        | "the ten fullest purses"
  news         | "news on|off"                | "start or stop the news, whose lines begin with *"
  rules        | "rules"                      | "how the game works"
  help         | "help"                       | "this list"
  quit         | "quit"                       | "leave"
}

fn Verb.usage(self) -> Text {
  example = match self {
    :lamp => "lamp 1 c4/1 (column c, row 4, layer 1)"
    :buy => "buy 1 10 at 300"
    :sell => "sell 1 10 at 300"
    :saw => "saw 1 after column d (or: row 3, or: layer 2)"
    else => return @form
  }

  "{@form}, as in: {example}"
}

// Returns none for a blank line.
pub fn parse(line: [u8]) -> Request? {
  text = line.utf8_lossy().lower_ascii()
  words = text.words().list()
  verb = Verb.from_name(try words.first()) else fail Refusal.unknown_command
  parse_arguments(verb, words[1..]) else fail Refusal.usage(verb.usage())
}

fn parse_arguments(verb: Verb, arguments: [Str]) -> Request? {
  match (verb, arguments) {
    (:join, [name]) => :join(parse_name(name))
    (:login, [name, key]) => :login(parse_name(name), key)
    (:yard, []) => :query(:yard)
    (:look, [piece]) => :query(:look(try parse_piece(piece)))
    (:lamp, [piece, cell]) => :act(:lamp(try parse_piece(piece), try Cell.parse(cell)))
    (:show, [piece, "to", name]) => :act(:show(try parse_piece(piece), parse_partner(name)))
    (:appraise, [piece]) => :appraise(try parse_piece(piece))
    (:buy, [piece, count, "at", price]) => :act(try parse_order(:buy, piece, count, price))
    (:sell, [piece, count, "at", price]) => :act(try parse_order(:sell, piece, count, price))
    (:cancel, [piece]) => :act(:cancel(try parse_piece(piece)))
    (:give, [piece, count, "to", name]) => :act(try parse_gift(piece, count, name))
    (:saw, [piece, "after", axis, place]) =>
      :act(:vote(try parse_piece(piece), :saw(try parse_cut(axis, place))))
    (:carve, [piece]) => :act(:vote(try parse_piece(piece), :carve))
    (:carvers, []) => :query(:carvers)
    (:me, []) => :query(:me)
    (:top, []) => :query(:top)
    (:news, ["on"]) => :follow_news(true)
    (:news, ["off"]) => :follow_news(false)
    (:rules, []) => :query(:rules)
    (:help, []) => :query(:help)
    (:quit, []) => :quit
    else => none
  }
}

fn parse_name(word: Str) -> Name { Name.of(word) else fail Refusal.bad_name }

fn parse_partner(word: Str) -> Name { Name.of(word) else fail Refusal.no_such_player }

fn parse_piece(word: Str) -> PieceId? { PieceId(try word.trim_prefix("#").to_int()) }

fn parse_order(side: Side, piece: Str, count_word: Str, price_word: Str) -> Action? {
  count = Count.of(try count_word.to_int()) else fail Refusal.bad_order_count
  limit = Price.of(try price_word.to_int()) else fail Refusal.bad_price
  :order(try parse_piece(piece), side, count, limit)
}

fn parse_gift(piece: Str, count_word: Str, partner: Str) -> Action? {
  count = Count.of(try count_word.to_int()) else fail Refusal.bad_gift_count
  :give(try parse_piece(piece), count, parse_partner(partner))
}

fn parse_cut(axis_word: Str, place: Str) -> Cut? {
  axis = try Axis.from_name(axis_word)
  Cut { axis, after: try axis.parse_label(place) }
}
