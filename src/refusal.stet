// Why the yard turned a request down. A refused request changes nothing.
pub type Refusal =
  | unknown_command
  | usage(Text)
  | bad_name
  | name_taken
  | yard_full
  | no_room
  | wrong_key
  | not_signed_in
  | already_signed_in
  | too_fast
  | interrupted
  | no_such_piece
  | no_such_player
  | show_to_self
  | gift_to_self
  | not_on_surface
  | too_few_coins(free: Int)
  | too_few_shares(held: Int)
  | shares_on_offer(offered: Int)
  | no_order
  | bad_order_count
  | bad_gift_count
  | bad_price
  | voting_closed
  | bad_cut
  | too_large_to_carve(max_cells: Int)

pub fn Refusal.message(self) -> Text {
  match self {
    :unknown_command => "That isn't a command. Try: help"
    :usage(form) => "Write it as: {form}"
    :bad_name => "A name is 1 to 16 letters or digits, and can't be \"dealer\"."
    :name_taken => "That name is taken."
    :yard_full => "The yard has no room for another player."
    :no_room => "The yard has no room for that just now. Try again in a while."
    :wrong_key => "That name and key don't match."
    :not_signed_in => "Sign in first, with: join NAME, or: login NAME KEY"
    :already_signed_in => "You're signed in already."
    :too_fast => "That's too many too quickly. Try again in a while."
    :interrupted => "The yard couldn't finish that. Try again in a while."
    :no_such_piece => "There's no such piece. It may have been cut or carved. Try: yard"
    :no_such_player => "There's no player with that name."
    :show_to_self => "That's your own name. Show it to another player."
    :gift_to_self => "That's your own name. Give them to another player."
    :not_on_surface => "That cell isn't on the surface of this piece."
    :too_few_coins(free) => "You have only {free} coins to spend."
    :too_few_shares(held) => "You hold {held.with_noun("share", "shares")} of that piece."
    :shares_on_offer(offered) =>
      "Your order to sell sets aside {offered} of your shares. Cancel it first, or give fewer."
    :no_order => "You have no order waiting on that piece."
    :bad_order_count => "An order is for 1 to 100 shares."
    :bad_gift_count => "A gift is of 1 to 100 shares."
    :bad_price => "A price is 1 to 1000000 coins for each share."
    :voting_closed => "That piece is on the saw already."
    :bad_cut => "A cut has to leave both halves at least 2 cells thick."
    :too_large_to_carve(max_cells) => "The carvers only take a piece of up to {max_cells} cells."
  }
}
