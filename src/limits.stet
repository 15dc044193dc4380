// Refuses requests that the game allows, if they come too quickly or memory is short.
import server/config
import server/listener
import server/rate
import ./players { Name }
import ./refusal { Refusal }

const joins_per_address = rate.Rate { name: "joins", n: 60, per: 1h, burst: 200 }
const actions_per_player = rate.Rate { name: "actions", n: 5, per: 1s, burst: 100 }

// Joins, lamps and shows stop this far short of filling memory. It's about what the news can take.
const memory_kept_free = 4 << 20

pub fn count_join(connection: listener.Connection) {
  if not rate.spend(joins_per_address, "{connection.source()}", 1) { fail Refusal.too_fast }
}

pub fn count_action(name: Name) {
  if not rate.spend(actions_per_player, name, 1) { fail Refusal.too_fast }
}

// Once memory is full, the store refuses every change that adds data. So those that the game can do
// without stop sooner, and before a rate limit counts them, which takes memory too. This doesn't
// ask how much a show would add, since that would tell what its partner has seen.
pub fn check_room() {
  if not config.has_memory_for_growth(memory_kept_free) { fail Refusal.no_room }
}
