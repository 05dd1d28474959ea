// Everything that has been delivered so far.
import bytes { Bytes }
import ./wares { Delivery, Ware }

pub type Shop { pub readonly stock: List<Delivery> = [] }
  // Nothing ever leaves the shop.
  claim every method { @stock.starts_with(old @stock) }

pub Shop is Bytes

pub fn Shop.new() -> Shop { Shop {} }

pub fn Shop.add(edit self, take delivery: Delivery) {
  claim @stock == old @stock + [old delivery]

  @stock.push(delivery)
}

pub fn Shop.saved(self) -> Shop { Shop { stock: @stock.map(kept => kept.without_words()) } }

// It goes by the bare name, since a thing that came before the lists were edited may differ in all
// else.
pub spec fn Shop.holds(self, bare_name: Str) -> Bool {
  any kept in @stock { kept is :ware(ware) and ware.bare_name() == bare_name }
}

pub fn Shop.has_ware(self, bare_name: Str) -> Bool {
  claim result == @holds(bare_name)

  @stock.any(kept => kept is :ware(ware) and ware.bare_name() == bare_name)
}

pub fn Shop.count_by_name(self, delivery: Delivery) -> Size {
  wanted = entry_for(delivery)
  @stock.count(kept => entry_for(kept) == wanted)
}

// Returns the same thing as it first came, if the shop has it.
pub fn Shop.first_by_name(self, delivery: Delivery) -> Delivery? {
  wanted = entry_for(delivery)
  @stock.first_where(kept => entry_for(kept) == wanted)
}

// Once the lists have been edited, a slip of paper may have the name of a thing. It isn't one.
fn entry_for(delivery: Delivery) -> (Bool, Text) { (delivery is :ware(_), delivery.bare_name()) }

// Returns how many different things the listing has.
pub fn Shop.entry_count(self) -> Size { Set.of(@stock.map(entry_for)).size }

pub fn Shop.newest_ware(self) -> Ware? {
  :ware(ware) = try @stock.last_where(kept => kept is :ware(_)) else return none
  ware
}

// Returns a line for each different thing, from the oldest to the newest.
pub fn Shop.listing(self) -> List<Text> {
  if @stock.is_empty() { return ["So far the shop held nothing but hats."] }

  var listing: List<Text> = ["Besides the hats, the shop held:"]
  for _, alike in @stock.group_by(entry_for) {
    times = if alike.size > 1 { " (ordered {alike.size} times)" } else { "" }
    listing.push(match alike[0] {
      :ware(ware) => "* {ware.a()}, {ware.gag}{times}"
      :note(text) => "* a slip that said \"{text}\"{times}"
    })
  }

  listing
}
