// All that the yard saves, and the rules that every change to it has to follow.
import server/saved_state
import server/store
import ./players { Coins, KeyHash, Name, Player }
import ./refusal { Refusal }

const max_players = 100_000

// Where the coins in the players' purses came from.
pub data Books { granted: Coins = 0 }

fn Books.owed_to_players(self) -> i128 { @granted }

pub type State {
  pub players: store.Table<Name, Player> = store.Table(max_rows: max_players),
  pub books: Books = Books {},
}

pub State is store.Tables

pub const database = saved_state.Database<State>.new()

pub State is saved_state.Stored {
  // This runs after every change, and nothing is saved if a rule is broken.
  fn rules(before: State, after: State, edit tx: saved_state.Tx) {
    coins_add_up = after.players.total_change(before.players, player => player.coins)
      == after.books.owed_to_players() - before.books.owed_to_players()
    tx.guard_rule("no coin is made or lost", coins_add_up)
  }
}

// ## Players

pub fn State.join(edit self, name: Name, key_hash: KeyHash) {
  if @players.has(name) { fail Refusal.name_taken }
  if @players.size() >= max_players { fail Refusal.yard_full }
  @players.insert(name, Player { key_hash, coins: players.starting_coins })
  @books.granted += players.starting_coins
}

pub fn State.player(self, name: Name) -> Player {
  @players.get(name) else panic("a player is never removed")
}
