// Everything that has been delivered so far.
import ./wares { Delivery }

pub type Shop { pub readonly stock: List<Delivery> = [] }
  // Nothing ever leaves the shop.
  claim every method { @stock.starts_with(old @stock) }

pub fn Shop.new() -> Shop { Shop {} }

pub fn Shop.add(edit self, take delivery: Delivery) {
  claim @stock == old @stock + [old delivery]

  @stock.push(delivery)
}

pub fn Shop.count(self, delivery: Delivery) -> Size {
  claim (result > 0) == @stock.has(delivery)

  @stock.count(kept => kept == delivery)
}

pub fn Shop.count_by_name(self, delivery: Delivery) -> Size {
  name = delivery.name()
  @stock.count(kept => kept.name() == name)
}

// Returns a line for each different thing, from the oldest to the newest.
pub fn Shop.listing(self) -> List<Text> {
  if @stock.is_empty() { return ["So far the shop held nothing but hats."] }

  var listing: List<Text> = ["Besides the hats, the shop held:"]
  for _, alike in @stock.group_by(delivery => delivery.name()) {
    times = if alike.size > 1 { " (ordered {alike.size} times)" } else { "" }
    listing.push(match alike[0] {
      :ware(ware) => "* {ware.a()}, {ware.gag}{times}"
      :note(text) => "* a slip that said \"{text}\"{times}"
    })
  }

  listing
}
