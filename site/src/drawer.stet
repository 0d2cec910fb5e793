// A part of the shelf that holds one kind of record for each party, in the order that they were
// played. Each has a key of its own, so no tab writes over another party's, and damage to one costs
// nothing else.
import json { Json }
import ./shelf

// Of two records, the one that was played later has the higher turn. The clock wouldn't do, since
// it can be put back.
pub trait Played { played_at(self) -> Int }

// A record's key is the prefix, and then the code of its party's invitation.
pub data Drawer<T: Json + Played + Owned> { prefix: Text }

// The record is none if it can't be read, and its turn is then 0.
pub data Filed<T> { code: Text, turn: Int, record: T? }

pub fn Drawer.key_for(self, code: Str) -> Text { "{@prefix}{code}" }

pub fn Drawer.get(self, code: Str) -> T? { json.try_decode<T>(try shelf.get(@key_for(code))) }

// None removes the record. Returns false if the browser wouldn't save the change.
pub fn Drawer.set(self, code: Str, record: T?) -> ignorable Bool {
  shelf.set(@key_for(code), record.map(it => json.encode(it)))
}

pub fn Drawer.codes(self) -> List<Text> { @codes_in(shelf.keys()) }

// This leaves out those that the browser wouldn't save.
pub fn Drawer.saved_codes(self) -> List<Text> { @codes_in(shelf.saved_keys()) }

fn Drawer.codes_in(self, keys: [Text]) -> List<Text> {
  keys.filter_map(key => key.strip_prefix(@prefix))
}

// What's filed under these codes, from the earliest played.
pub fn Drawer.in_order(self, codes: [Text]) -> List<Filed<T>> {
  var all = codes.map(code => {
    record = @get(code)
    Filed { code, turn: record?.played_at() else 0, record }
  })

  all.sort_by(it => it.turn)
  all
}

// These have to be in order.
pub fn turn_after<T>(earlier: [Filed<T>]) -> Int {
  latest = earlier.last()?.turn else 0
  latest.checked_add(1) else latest
}
