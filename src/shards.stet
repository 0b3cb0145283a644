// A table of people's rows that's kept in many small parts. A plain Table never gives back the room
// for rows that have gone, and a large one can't be rebuilt, or even swept, once memory is short.
import fnv
import shared_state { Table, Visitor }

const shard_count = 2000

// The rows aren't boxed, since small blocks lie among the store's, whose pages are never freed.
pub type Shards<Row: Copy + Owned> { tables: Table<Int, Table<Text, Row>> = Table() }

fn shard_of(name: Str) -> Int { Int(fnv.hash_32(name)) % shard_count }

pub fn Shards.new<Row: Copy + Owned>() -> Shards<Row> { Shards {} }

pub fn Shards.visit(edit self, edit visitor: Visitor) {
  @tables.visit_with_rows(edit visitor, (rows, inner) => rows.visit(edit inner))
}

pub fn Shards.get(self, name: Str) -> read Row? {
  rows = try @tables.get(shard_of(name))
  rows.get(name)
}

pub fn Shards.at_to_edit(edit self, name: Str) -> edit Row {
  @tables.at_to_edit(shard_of(name)).at_to_edit(name)
}

pub fn Shards.get_or_insert(edit self, name: Str, take row: Row) -> edit Row {
  @tables.get_or_insert(shard_of(name), Table()).get_or_insert(name, row)
}

// The shards that are taking up any room.
pub fn Shards.in_use(self) -> List<Int> { @tables.keys() }

// Removes some of one shard's rows, and copies none.
pub fn Shards.retain(edit self, shard: Int, keep: fn(Row) -> Bool) {
  @tables.at_to_edit(shard).retain((_, row) => keep(row))
}

pub fn Shards.any(self, shard: Int, matches: fn(Row) -> Bool) -> Bool {
  @tables.at(shard).any((_, row) => matches(row))
}

// Makes one shard again from trimmed copies of its rows, so that it has room for just those.
pub fn Shards.rebuild(edit self, shard: Int, trim: fn(edit Row)) {
  var rows = Table<Text, Row>()
  @tables.at(shard).each((name, row) => trim(edit rows.get_or_insert(name, row)))
  if rows.is_empty() { @tables.remove(shard) } else { @tables.put(shard, rows) }
}
