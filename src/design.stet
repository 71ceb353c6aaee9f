// A design is a panel, the types of part that it can use, and the items that are placed on it.
import json { Json }
import ./mm { Extent, Position }
import ./panel { Panel }
import ./part { Name, PartType, Turns }
import ./rules

pub const usual_label_height = 25

// `part_type` is a position in the design's `part_types`.
pub data Part { part_type: Size, turns: Turns = 0 }
pub data Label { text: Name, height: Extent = usual_label_height }
pub type Kind = part(Part) | label(Label)

// Something that's placed with its center at (x, y), as seen from the front.
pub data Item { name: Name, x: Position, y: Position, kind: Kind }

pub type Design {
  pub readonly panel: Panel,
  pub readonly part_types: List<PartType>,
  pub readonly items: List<Item>,
}
  // Every part has a type.
  claim every item in @items {
    if item.kind is :part(placed) { placed.part_type < @part_types.size }
  }
  // A name means one item, in a report or an exported list.
  // allow(slow-guard): the checks compare every pair of items anyway.
  claim every i in 0..@items.size {
    every j in 0..i { @items[i].name != @items[j].name }
  }

pub Design is Json { is_saved = true }

pub data NameTaken { name: Text }
pub data TypeInUse { by: Text }

const label_prefix = "T"

pub fn Design.new() -> Design {
  Design { panel: Panel {}, part_types: part.starter_types, items: [] }
}

// Whatever the new size is, the items stay where they are.
pub fn Design.set_panel(edit self, resized: Panel) {
  claim @panel == resized and @items == old @items and @part_types == old @part_types

  @panel = resized
}

fn Design.unused_name(self, prefix: Name) -> Name {
  claim every item in @items { item.name != result }

  var number = 1
  loop {
    name = "{prefix}{number}"
    if not @items.any(item => item.name == name) { return name }
    number += 1
  }
}

// Adds an item at the end of `items`, and names it.
pub fn Design.add(edit self, kind: Kind, x: Position, y: Position) {
  prefix: Name = match kind {
    :part(placed) => @part_types[placed.part_type].prefix
    :label(_) => label_prefix
  }

  @items.push(Item { name: @unused_name(prefix), x, y, kind })
}

pub fn Design.remove(edit self, at: Size) { _ = @items.remove(at) }

pub fn Design.move_to(edit self, at: Size, x: Position, y: Position) {
  @items[at].x = x
  @items[at].y = y
}

// Turns a part clockwise by a quarter. Labels stay upright.
pub fn Design.turn(edit self, at: Size) {
  claim @panel == old @panel and @part_types == old @part_types
  claim if (old @items).get(at) is some(item) and item.kind is :part(placed) {
    turned = Part { ..placed, turns: if placed.turns == 3 { 0 } else { placed.turns + 1 } }
    @items == (old @items).with_item_at(at, Item { ..item, kind: :part(turned) })
  } else {
    @items == old @items
  }

  if edit @items[at].kind is :part(placed) { placed.turns = (placed.turns + 1) % 4 }
}

pub fn Design.replace_item(edit self, at: Size, item: Item) {
  require if item.kind is :part(placed) { placed.part_type < @part_types.size }

  if any i in 0..@items.size { i != at and @items[i].name == item.name } {
    fail NameTaken { name: item.name }
  }

  @items[at] = item
}

pub fn Design.add_type(edit self, part_type: PartType) { @part_types.push(part_type) }

// The parts that have this type change with it.
pub fn Design.replace_type(edit self, at: Size, part_type: PartType) { @part_types[at] = part_type }

pub fn Design.remove_type(edit self, at: Size) {
  require at < @part_types.size

  claim fails == any item in old @items { item.kind is :part(placed) and placed.part_type == at }
  claim @part_types == if fails { old @part_types } else { (old @part_types).without(at) }

  // The later types move up in the list, but no part changes its sizes or its place.
  claim @items.size == (old @items).size
  claim every i in 0..@items.size {
    (item, was) = (@items[i], (old @items)[i])
    item.x == was.x
      and item.y == was.y
      and rules.type_of(self, item) == rules.type_of(old self, was)
  }

  if @items.first_where(item => item.kind is :part(placed) and placed.part_type == at)
      is some(user) {
    fail TypeInUse { by: user.name }
  }

  _ = @part_types.remove(at)
  for edit item in @items {
    if edit item.kind is :part(placed) and placed.part_type > at { placed.part_type -= 1 }
  }
}

// The name of a part's type, or a label's text in quotes.
pub fn Design.describe(self, item: Item) -> Text {
  match item.kind {
    :part(placed) => @part_types[placed.part_type].name
    :label(label) => "\"{label.text}\""
  }
}
