// The list of radiators that a fitter makes before a job in a real house.
import json { Json }
import unicode
import ./radiator { Floor, Radiator }

pub const longest_name = 40

pub data Item { key id: Int, radiator: Radiator }

pub data Survey { address: Text = "", items: List<Item> = [], next_id: Int = 1 }
pub Survey is Json

pub type Problem = no_name | long_name | same_name

pub type Change =
  | address(Text)
  | put(id: Int?, radiator: Radiator)
  | move(id: Int, floor: Floor, before: Int?)
  | remove(id: Int)
  | clear

pub fn Survey.of(address: Str, radiators: [Radiator]) -> Survey {
  items = List.filled_by(radiators.size, at => Item { id: at + 1, radiator: radiators[at] })
  Survey { address, items, next_id: items.size + 1 }
}

// The radiators on a floor, in the order that the pipes reach them.
pub fn Survey.on(self, floor: Floor) -> List<Item> {
  @items.filter(item => item.radiator.floor == floor)
}

// All of them, from the ground floor up.
pub fn Survey.radiators(self) -> List<Radiator> {
  claim is_permutation(result, @items.map(item => item.radiator))

  @items.map(item => item.radiator).sorted_by(radiator => Int(radiator.floor))
}

pub fn Survey.apply(edit self, change: Change) {
  claim if fails { change is :put(_, _) and identical(self, old self) }

  match change {
    :address(address) => @address = address
    :put(id, radiator) => @put(id, radiator)
    :move(id, floor, before) => @move(id, floor, before)
    :remove(id) => @remove(id)
    :clear => self = Survey {}
  }
}

// Changes the radiator that has this id, or adds one. The advice goes by name, so two can't share
// one.
fn Survey.put(edit self, id: Int?, entered: Radiator) {
  name = unicode.trim(entered.name)
  if name.is_empty() { fail Problem.no_name }
  if name.char_count() > longest_name { fail Problem.long_name }
  if @items.any(
    it => it.id != id and unicode.name_key(it.radiator.name) == unicode.name_key(name)
  ) {
    fail Problem.same_name
  }

  radiator = Radiator { ..entered, name }
  if edit @items.first_where(it => it.id == id) is some(item) {
    item.radiator = radiator
  } else {
    @items.push(Item { id: @next_id, radiator })
    @next_id += 1
  }
}

fn Survey.remove(edit self, id: Int) { @items.retain(item => item.id != id) }

// Puts a radiator on a floor, just before another one, or else at the far end.
fn Survey.move(edit self, id: Int, floor: Floor, before: Int?) {
  var item = @items.remove(@items.find_where(it => it.id == id) else return)
  item.radiator.floor = floor
  @items.insert(@items.find_where(it => it.id == before) else @items.size, item)
}
