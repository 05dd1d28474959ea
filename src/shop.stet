// Everything that has been delivered so far.
import bytes { Bytes }
import ./wares { Delivery, Identity, Ware }

pub type Shop { pub readonly stock: List<Delivery> = [] }
  // Nothing ever leaves the shop.
  claim every method { @stock.starts_with(old @stock) }

pub Shop is Bytes

pub fn Shop.new() -> Shop { Shop {} }

pub fn Shop.add(edit self, take delivery: Delivery) {
  claim @stock == old @stock + [old delivery]

  @stock.push(delivery)
}

pub fn Shop.saved(self) -> Shop { Shop { stock: @stock.map(kept => kept.without_words()) } }

// The claims' own wording of what it is to have a thing already.
pub spec fn Shop.holds(self, wanted: Ware) -> Bool {
  any kept in @stock {
    kept is :ware(ware) and ware.bare_name() == wanted.bare_name()
  }
}

pub fn Shop.has(self, wanted: Ware) -> Bool {
  claim result == @holds(wanted)

  identity = wanted.identity()
  @stock.any(kept => kept.identity() == identity)
}

// Returns the delivery as it first came, if the shop has it.
pub fn Shop.first(self, identity: Identity) -> Delivery? {
  @stock.first_where(kept => kept.identity() == identity)
}

pub fn Shop.count(self, identity: Identity) -> Size {
  @stock.count(kept => kept.identity() == identity)
}

// Returns each different thing as it first came, from the oldest to the newest.
pub fn Shop.different_wares(self) -> List<Ware> {
  var seen = Set<Identity>(), found = List<Ware>()
  for kept in @stock {
    if kept is :ware(ware) and seen.add(ware.identity()) { found.push(ware) }
  }

  found
}

// Returns how many lines the listing has below its heading.
pub fn Shop.entry_count(self) -> Size { Set.of(@stock.map(kept => kept.identity())).size }

pub fn Shop.newest_ware(self) -> Ware? {
  :ware(ware) = try @stock.last_where(kept => kept is :ware(_)) else return none
  ware
}

// Returns a line for each different delivery, from the oldest to the newest.
pub fn Shop.listing(self) -> List<Text> {
  if @stock.is_empty() { return ["So far the shop held nothing but hats."] }

  var listing: List<Text> = ["Besides the hats, the shop held:"]
  for _, alike in @stock.group_by(kept => kept.identity()) {
    times = if alike.size > 1 { " (ordered {alike.size} times)" } else { "" }
    listing.push(match alike[0] {
      :ware(ware) => "* {ware.a()}, {ware.gag}{times}"
      :note(text) => "* a slip that said \"{text}\"{times}"
    })
  }

  listing
}
