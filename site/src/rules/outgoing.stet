// Reads a draft as it would be sent, when each typed name that counts has become a chip. All that
// the page says about who hears comes from this, and not from the draft's own cells.
import ./mention { Mention }
import ./message { Cell }
import ./typed_names { TypedName, typed_names, with_chips }
import ./zones { Mentions, Zone, mentions_in, zones_of }

// The names' positions are in the draft.
pub type Outgoing { pub readonly names: List<TypedName>, pub readonly message: List<Cell> }

pub fn Outgoing.new(cells: [Cell]) -> Outgoing { Outgoing.with_names(cells, typed_names(cells)) }

// Any other name that's been typed stays text.
pub fn Outgoing.with_names(cells: [Cell], take names: List<TypedName>) -> Outgoing {
  message = with_chips(cells, names)
  Outgoing { names, message }
}

pub fn Outgoing.mentions(self) -> Mentions { mentions_in(@message) }

pub data Placed { mention: Mention, zone: Zone }

// Every chip, in order.
pub fn Outgoing.chips(self) -> List<Placed> {
  claim result.size == @message.count(cell => cell is :chip(_))
  claim every at in 0..@message.size {
    if @message[at] is :chip(mention) {
      result.has(Placed { mention, zone: zones_of(@message)[at] })
    }
  }

  var placed = List<Placed>()
  for at, zone in zones_of(@message) {
    if @message[at] is :chip(mention) { placed.push(Placed { mention, zone }) }
  }

  placed
}

// The zone that each of the draft's cells has in the message. A quotation mark can pair differently
// beside a chip than beside an at sign or a bracket, so `zones_of` the draft itself won't do.
pub fn Outgoing.draft_zones(self) -> List<Zone> {
  sent = zones_of(@message)
  var zones = List<Zone>(), from = 0
  for name in @names {
    if name.mention() is none { continue }
    chip_at = from + name.start - zones.size
    zones += sent[from..chip_at] + List.filled(name.end - name.start, sent[chip_at])
    from = chip_at + 1
  }

  zones + sent[from..]
}
