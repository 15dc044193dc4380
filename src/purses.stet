// The players' purses and the yard's books, and the only two ways that a player's row is edited.
// These are handed just the tables that they change, so they can't see into a boulder.
import ./news { Audience, News }
import ./players { Name, Player, Receipt, ReceiptKind, Trader, of_kind }
import ./state { Books, Players }

// Coins that go into a purse, or out of it if they're negative.
pub data Entry { trader: Trader, coins: Int }

// A player keeps a receipt, in case they're away when the news is told.
pub type Message = news(Audience, Text) | receipt(Name, ReceiptKind, Text)

// Tells one player now, and leaves them a receipt.
pub fn notice(name: Name, text: Str) -> List<Message> {
  [:news(:only(name), text), :receipt(name, :other, text)]
}

// The dealer's purse is his profit, which may be negative.
pub spec fn purse(players: Players, books: Books, trader: Trader) -> Int {
  match trader {
    :dealer => books.dealer_profit
    :player(name) => players.row(name)?.coins else 0
  }
}

pub spec fn net(entries: [Entry], trader: Trader) -> Int {
  entries.sum(entry => if entry.trader == trader { entry.coins } else { 0 })
}

// Whoever pays has to have the coins.
pub fn post(edit players: Players, edit books: Books, entries: [Entry]) {
  claim every trader: Trader {
    purse(players, books, trader) == purse(old players, old books, trader) + net(entries, trader)
  }

  claim players.sum_change(old players, player => player.coins)
    == entries.sum(entry => entry.coins) - (books.dealer_profit - old books.dealer_profit)

  for done, entry in entries {
    invariant players.sum_change(old players, player => player.coins)
      == entries[..done].sum(entry => entry.coins) - (books.dealer_profit - old books.dealer_profit)

    match entry.trader {
      :dealer => books.dealer_profit += entry.coins
      :player(name) => update(edit players, name, player => { player.coins += entry.coins })
    }
  }
}

spec fn Message.is_other_receipt_for(self, name: Name) -> Bool {
  self is :receipt(owner, :other, _) and owner == name
}

// All of a player's receipts are as they were, apart from the gifts that they've received.
pub spec fn has_same_other_receipts(before: Players, after: Players, name: Name) -> Bool {
  if before.row(name) is some(was) {
    after.row(name) is some(now) and of_kind(now.receipts, :other) == of_kind(was.receipts, :other)
  }
}

pub fn deliver(edit players: Players, edit news: News, messages: [Message]) {
  claim every name: Name { players.row(name)?.coins == (old players).row(name)?.coins }
  claim players.sum_change(old players, player => player.coins) == 0
  claim every name: Name {
    messages.any(message => message.is_other_receipt_for(name))
      or has_same_other_receipts(old players, players, name)
  }

  for done, message in messages {
    invariant every name: Name {
      messages[..done].any(earlier => earlier.is_other_receipt_for(name))
        or has_same_other_receipts(old players, players, name)
    }

    match message {
      :news(audience, text) => news.tell(audience, text)
      :receipt(name, kind, text) =>
        update(edit players, name, player => player.keep(Receipt { kind, text }))
    }
  }
}

fn update(edit players: Players, name: Name, make_edit: fn(edit Player)) {
  if not players.update(name, make_edit) { panic("a player is never removed") }
}
