// Reads a save's text, and rescues what it can from one that's damaged or was written by an older
// build.
import json { Json }
import ./game { Game }
import ./round { Points }
import ./save { Save }
import ./vault { Account, Vault }

// Each of these reads one part of a save, whatever has happened to the parts beside it.
data GameAlone is Json { game: Game }
data VaultAlone is Json { vault: Map<Text, json.RawJson> }
data TotalAlone is Json { total: Points }
data BestPotAlone is Json { best_pot: Points }

// A player has their saved total, or if there isn't one, their biggest pot.
spec fn keeps_total(entry: Str, account: Account?) -> Bool {
  if any saved: TotalAlone { json.means(entry, saved) } {
    every saved: TotalAlone {
      if json.means(entry, saved) { account?.total == saved.total }
    }
  } else {
    every saved: BestPotAlone {
      if json.means(entry, saved) { account?.total == saved.best_pot }
    }
  }
}

// A damaged save keeps every part that can still be read. A damaged game gives way to a fresh one.
pub fn read_save(text: Str) -> Save? {
  claim every written: Save {
    if json.encode(written) returns encoded and encoded == text { result == written }
  }

  // Damage to the game, or to another account, never costs a player a point.
  claim if json.try_decode<VaultAlone>(text) returns some(found) {
    result is some(save)
      and if json.encode(save) returns encoded and encoded != text {
        every name, entry in found.vault { keeps_total(entry.text(), save.vault.get(name)) }
      }
  }

  proof maps_go_by_entries()
  if read_intact(text) is some(whole) { return whole }
  game = json.try_decode<GameAlone>(text)?.game
  found = json.try_decode<VaultAlone>(text)?.vault else find_entries(text)
  entries = found else return Save(try game)
  var vault = Vault()
  for name, entry in entries {
    invariant every done, saved in entries {
      _rest.has(done) or keeps_total(saved.text(), vault.get(done))
    }

    vault[name] = rescue_account(entry.text())
  }

  Save.with_estimated_shares(game else Game.solo(1), vault)
}

// Text that decodes may still be damaged or old, since a missing part is read as an empty one.
fn read_intact(text: Str) -> Save? {
  save = try json.try_decode<Save>(text)
  if json.encode(save) == text { save } else { none }
}

// Looks through text that needn't be JSON for pieces like `"Ada":{"total":10,"best_pot":10}`, and
// gives none if there aren't any. A name that comes twice keeps the richer of its entries.
fn find_entries(text: Str) -> Map<Text, json.RawJson>? {
  var entries = Map<Text, json.RawJson>(), last_open: Size? = none
  for at, byte in text.bytes {
    if byte == '{' { last_open = at }
    if byte != '}' { continue }
    open = last_open.take() else continue
    name = name_at_end(text[..open]) else continue
    entry = json.try_decode<json.RawJson>(text[open..at + 1]) else continue
    kept = entries.get(name).map(other => rescue_account(other.text()).total) else 0
    if rescue_account(entry.text()).total > kept { entries[name] = entry }
  }

  if entries.is_empty() { none } else { entries }
}

// Reads the name from text that ends like `"Ada":`. A quote inside a name follows a backslash.
fn name_at_end(text: Str) -> Text? {
  quoted = (try text.trim().strip_suffix(":")).trim()
  inside = try quoted.strip_suffix(`"`)
  for start in reverse 0..inside.size {
    if inside[start] == '"' and (start == 0 or inside[start - 1] != '\\') {
      return json.try_decode<Text>(quoted[start..])
    }
  }

  none
}

// A player whose total is damaged had banked at least their best pot.
fn rescue_account(text: Str) -> Account {
  claim keeps_total(text, result)

  best_pot = json.try_decode<BestPotAlone>(text)?.best_pot else 0
  Account { total: json.try_decode<TotalAlone>(text)?.total else best_pot, best_pot }
}

pub proof fn a_save_reads_back(save: Save) {
  claim if json.encode(save) returns text and read_save(text) returns found { found == save }
}
