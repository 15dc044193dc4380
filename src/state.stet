// All that the yard saves, and the rules that every change to it has to follow.
part notebooks

import server/saved_state
import server/store
import ./audit
import ./news { News }
import ./pieces { BoulderId, Piece, PieceId }
import ./players { Coins, KeyHash, Name, Player, Trader }
import ./purses { Entry, Message }
import ./refusal { Refusal }
import ./space { Cell }
import ./stone { Boulder, Chart, Grain }

const max_players = 100_000

// Where the coins in the players' purses came from. The dealer's credit has no limit.
pub data Books { granted: Coins = 0, paid_by_carvers: Coins = 0, dealer_profit: Int = 0 }

spec fn Books.owed(self) -> Int { @granted + @paid_by_carvers - @dealer_profit }

pub data PlayerIndexes { coins: store.Index<Int> }

pub PlayerIndexes is store.Indexes<Name, Player> {
  fn add_keys(edit self, _name: Name, player: Player) { @coins.add(player.coins) }
}

pub type Players = store.Table<Name, Player, store.InMemory, PlayerIndexes>

pub type State {
  pub players: Players = store.Table(max_rows: max_players),
  pub boulders: store.Table<BoulderId, Boulder> = store.Table(),
  pub pieces: store.Table<PieceId, Piece> = store.Table(),
  notebooks: store.Table<(BoulderId, Name), Notebook> = store.Table(),
  pub news: News = News(),
  pub books: Books = Books {},
  pub beats_to_arrival: Size = 0,
  pub readonly boulders_made: Size = 0,
  pub readonly pieces_made: Size = 0,
}

pub State is store.Tables

pub const database = saved_state.Database<State>.new()

pub fn State.new() -> State { State {} }

pub State is saved_state.Stored {
  // This runs after every change, and nothing is saved if a rule is broken.
  fn rules(before: State, after: State, edit tx: saved_state.Tx) {
    tx.guard_rule("no coin is made or lost", audit.coins_add_up(before, after))
    tx.guard_rule("a player keeps their key", audit.keys_are_kept(before, after))
    tx.guard_rule("a boulder's interior never changes", audit.interiors_are_fixed(before, after))
    tx.guard_rule("shares carry over to both halves", audit.carries_shares_over(before, after))
    tx.guard_rule("a carved piece is paid to its holders", audit.pays_holders(before, after))

    if not tx.skips_proof {
      proved require after.balances_with(before)
      proved require if before.is_valid() { after.is_valid() and after.keeps_interiors(before) }
      proved require if before.is_valid() and before.has_true_notes() { after.has_true_notes() }
      proved require after.remembers(before)
    }
  }
}

// What every change keeps true. It's proved, and never checked as the server runs.
pub spec fn State.is_valid(self) -> Bool {
  @covers_bids() and @has_fresh_numbers() and @has_pieces_apart()
}

pub proof fn new_state_is_valid() { claim State {}.is_valid() and State {}.has_true_notes() }

// A number is never ahead of its counter, and every piece has its boulder.
pub spec fn State.has_fresh_numbers(self) -> Bool {
  (every id: BoulderId { @boulders.row(id) is none or Int(id) <= @boulders_made })
    and every id: PieceId {
      if @pieces.row(id) is some(piece) {
        Int(id) <= @pieces_made and @boulders.row(piece.boulder) is not none
      }
    }
}

// No stone is in two pieces.
pub spec fn State.has_pieces_apart(self) -> Bool {
  every a: PieceId {
    every b: PieceId {
      if a != b
          and @pieces.row(a) is some(one)
          and @pieces.row(b) is some(other)
          and one.boulder == other.boulder {
        every cell: Cell {
          not (one.region.contains(cell) and other.region.contains(cell))
        }
      }
    }
  }
}

// Since `before`, the purses have gained just what the books say was granted, paid or won.
pub spec fn State.balances_with(self, before: State) -> Bool {
  @players.sum_change(before.players, player => player.coins) == @books.owed() - before.books.owed()
}

// Each boulder that was there `before`, and still is, has the same stone inside.
spec fn State.keeps_interiors(self, before: State) -> Bool {
  every id: BoulderId {
    if @boulders.row(id) is some(now) and before.boulders.row(id) is some(was) {
      now.has_same_interior(was)
    }
  }
}

// ## Players

pub fn State.join(edit self, name: Name, key_hash: KeyHash) {
  if @players.has(name) { fail Refusal.name_taken }
  if @players.size() >= max_players { fail Refusal.yard_full }
  @players.insert(name, Player { key_hash, coins: players.starting_coins })
  @books.granted += players.starting_coins
}

pub fn State.player(self, name: Name) -> Player {
  @players.get(name) else panic("a player is never removed")
}

// These coins stay in the purse, but can't be spent on anything else, so every bid is good.
pub fn State.promised_by(self, name: Name) -> Coins {
  claim result == @promises(name)

  @pieces.all().values().sum(piece => piece.market.promised_by(name))
}

pub spec fn State.promises(self, name: Name) -> Int {
  @pieces.entries().sum(entry => entry.1.market.promise(name))
}

pub spec fn State.free_coins(self, name: Name) -> Int { @purse(:player(name)) - @promises(name) }

// Every player could pay for all of their waiting bids at once.
pub spec fn State.covers_bids(self) -> Bool {
  every name: Name { @free_coins(name) >= 0 }
}

// The coins behind a bid that's being replaced are `released` for the new one.
pub fn State.check_can_spend(self, name: Name, coins: Coins, released: Coins = 0) {
  claim succeeds == (coins <= @free_coins(name) + released)

  free = @player(name).coins - @promised_by(name) + released
  if coins > free { fail Refusal.too_few_coins(free) }
}

pub spec fn State.purse(self, trader: Trader) -> Int { purses.purse(@players, @books, trader) }

// A change's entries have to add up to what it adds to `books.paid_by_carvers`.
pub fn State.post(edit self, entries: [Entry]) { purses.post(edit @players, edit @books, entries) }

pub fn State.pay(edit self, from: Trader, to: Trader, coins: Coins) {
  @post([Entry { trader: from, coins: -coins }, Entry { trader: to, coins }])
}

pub fn State.send(edit self, messages: [Message]) {
  purses.deliver(edit @players, edit @news, messages)
}

// ## Boulders and pieces

pub fn State.add_boulder(edit self, take boulder: Boulder) -> BoulderId {
  @boulders_made += 1
  id = BoulderId(@boulders_made)
  @boulders.insert(id, boulder)
  id
}

pub fn State.boulder(self, id: BoulderId) -> Boulder {
  @boulders.get(id) else panic("a boulder is kept as long as any piece of it")
}

// A number is never used again, so a late command can't land on another piece.
pub fn State.add_piece(edit self, take piece: Piece) -> PieceId {
  claim every name: Name {
    @promises(name) == (old self).promises(name) + (old piece).market.promise(name)
  }

  @pieces_made += 1
  id = PieceId(@pieces_made)
  @pieces.insert(id, piece)
  id
}

pub fn State.piece(self, id: PieceId) -> Piece { @pieces.get(id) else fail Refusal.no_such_piece }

pub spec fn State.has_piece(self, id: PieceId, piece: Piece) -> Bool {
  identical(@pieces.row(id), some(piece))
}

// A boulder goes with its last piece. Its notebooks are left for `sweep`.
pub fn State.remove_piece(edit self, id: PieceId, boulder: BoulderId) {
  claim @pieces.row(id) is none and @pieces.differs_only_at(old @pieces, id)
  claim every name: Name { @promises(name) <= (old self).promises(name) }
  claim every other: BoulderId {
    identical(@boulders.row(other), (old @boulders).row(other))
      or (@boulders.row(other) is none
        and every left: PieceId { @pieces.row(left)?.boulder != other })
  }

  @pieces.remove(id)
  if not @pieces.all().values().any(piece => piece.boulder == boulder) { @boulders.remove(boulder) }
}
