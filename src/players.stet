// A player's name, key and purse.
import sha256
import server/store
import ./refusal { Refusal }

pub const starting_coins = 150

// Everyone sees a name, so it has nothing in it that could pass for other text.
pub type Name = Text where is_name(it)

fn is_name(text: Str) -> Bool {
  1 <= text.size <= 16 and text.bytes.all(c => c is 'a'..='z' | '0'..='9')
}

pub type Coins = Int where 0 <= it

pub fn coins_text(coins: Coins) -> Text { coins.with_noun("coin", "coins") }

// The key itself is never saved. It's 16 random bytes, so a fast hash is enough. The hash is
// private, so that no reply can be made from it.
pub type Player { key_hash: [u8; 32], pub coins: Coins = starting_coins }

pub Player is store.Row

pub fn Player.new(key: Str) -> Player { Player { key_hash: sha256.sha256(key) } }

pub fn Player.has_key(self, key: Str) -> Bool {
  sha256.constant_time_eq(@key_hash, sha256.sha256(key))
}

// Whether a player who was there is still there, with the same key.
pub fn is_key_kept(was: Player?, now: Player?) -> Bool {
  was is none or was?.key_hash == now?.key_hash
}

pub fn Player.spend(edit self, price: Coins) {
  claim succeeds == (price <= old @coins)
  claim @coins == if succeeds { old @coins - price } else { old @coins }

  if price > @coins { fail Refusal.too_dear(price, @coins) }
  @coins -= price
}
