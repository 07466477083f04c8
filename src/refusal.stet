// Why a command was refused. A refused command changes nothing.
import ./bridges
import ./city
import ./districts { District, Good, Plot }
import ./players { Coins }
import ./shops

pub type Refusal =
  | unknown_command
  | usage(Text)
  | bad_name
  | bad_district
  | bad_plot
  | bad_good
  | name_taken
  | too_many_players
  | joining_too_fast
  | signed_in_already
  | wrong_key
  | not_signed_in
  | busy
  | too_dear(price: Coins, purse: Coins)
  | plot_taken
  | not_licensed(District)
  | too_many_shops
  | not_your_shop
  | nothing_to_reopen
  | cheap_shop_with_older(to_close: List<Plot>)
  | cannot_span
  | bridged_already
  | too_many_bridges
  | not_your_bridge
  | guests_live_here
  | festival_already
  | no_shop_yet

pub fn Refusal.explain(self) -> Text {
  match self {
    :unknown_command => "that isn't a command. Try: help"
    :usage(form) => "it's written like this: {form}"
    :bad_name => "a name is 1 to 16 letters or digits."
    :bad_district => "a district is a letter from A to H."
    :bad_plot => "a plot is a letter from A to H and a number from 1 to 8, such as C3."
    :bad_good => "the goods are {Good.all.map(good => good.name).join(", ")}."
    :name_taken => "that name is taken."
    :too_many_players => "the city has no room for more players."
    :joining_too_fast => "too many players have joined from your address. Try again later."
    :signed_in_already => "you're signed in already."
    :wrong_key => "that name and key don't match."
    :not_signed_in => "join or log in first."
    :busy => "the server is too busy for that. Try again."
    :too_dear(price, purse) => "that costs {price} coins, and you have {purse}."
    :plot_taken => "there's a shop there already."
    :not_licensed(district) => {
      charter = districts.charters[district]
      "{charter.name} only allows {charter.trades[0].name} and {charter.trades[1].name} shops."
    }
    :too_many_shops => "a player may keep {city.max_shops_each} shops at most."
    :not_your_shop => "you have no shop there."
    :nothing_to_reopen => "you have no shop to reopen there."
    :cheap_shop_with_older(to_close) => "a shop that cost less than {shops.full_price} coins can't be kept together with an older one. "
      + "Close {to_close.map(plot => districts.plot_name(plot)).join(", ")} first."
    :cannot_span =>
      "a bridge runs straight between two rafts, over at most {bridges.max_span} squares of water."
    :bridged_already => "there's a bridge there already."
    :too_many_bridges => "a player may run {city.max_bridges_each} bridges at most."
    :not_your_bridge => "you have no bridge there."
    :guests_live_here => "a raft can't be tugged toward itself. Invite another district."
    :festival_already => "there's a festival there today already."
    :no_shop_yet =>
      "there's no shop there, so say what yours would sell: forecast PLOT DISTRICT GOOD"
  }
}
