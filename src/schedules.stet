// What the sheet's tables say.
import ./bundles { Bundle, BundleId, bundles_of, holders, is_in_use, is_whole, wires_through }
import ./design { ChannelId, Margins, PlaceId, Route, Terminal, Wire }
import ./grid { Cell, Column, Grid, Row }
import ./harness { Harness, Laid, cutting_length }
import ./reasons { LooseWires }
import ./sizes { size_text }

// A harness, with the names that the sheet gives to its bundles and twists.
pub type Schedules {
  pub readonly harness: read Harness,
  pub readonly bundles: List<Bundle>,
  bundle_in: Map<ChannelId, BundleId>,
  // For each cable. It's empty for a single wire.
  twist_names: List<Text>,
}
  // The sheet's bundles are those of the sheet's harness, with none left out.
  claim every channel: ChannelId {
    holders(@bundles, channel) == if is_in_use(@harness, channel) { 1 } else { 0 }
  }

  claim every bundle in @bundles {
    every channel in bundle.channels { bundle.wire_count == wires_through(@harness.laid, channel) }
  }

  // None is made up, or has other ends than its channels do.
  claim every bundle in @bundles {
    not bundle.channels.is_empty() and is_whole(@harness, bundle)
  }

pub fn Schedules.new(harness: Harness) -> Schedules {
  claim identical(result.harness, harness)

  bundles = bundles_of(harness)
  var bundle_in = Map<ChannelId, BundleId>()
  for id, bundle in bundles {
    for channel in bundle.channels { bundle_in[channel] = id }
  }

  var twist_names = List<Text>(), twist_count = 0
  for laid in harness.laid {
    if laid.cable.is_twisted() { twist_count += 1 }
    twist_names.push(if laid.cable.is_twisted() { "T{twist_count}" } else { "" })
  }

  Schedules { harness, bundles, bundle_in, twist_names }
}

pub fn bundle_name(id: BundleId) -> Text { "B{id + 1}" }

fn cell(text: Str) -> Cell { Cell { text } }

fn size_cell(size: Int?) -> Cell { cell(size.map(known => size_text(known)) else "") }

fn loose_cell() -> Cell { Cell { text: "LOOSE", icon: :flag } }

fn name_cell(wire: Wire) -> Cell {
  Cell { text: wire.name, icon: wire.color.map(color => :swatch(color)) }
}

fn row_for(laid: Laid, take cells: List<Cell>) -> Row {
  Row { cells, tone: if laid.placement is :loose(_) { :loose } else { :normal } }
}

// The names of the bundles along a route, starting from one of its ends.
fn Schedules.bundles_along(self, route: Route, start: PlaceId) -> List<Text> {
  var ids = route.channels.map(id => @bundle_in.get(id) else panic("a used channel has a bundle"))
  ids.dedup()
  if route.places[0] != start { ids.reverse() }
  ids.map(id => bundle_name(id))
}

// `loose_rows` says which row each loose wire has, by its pin and its name.
pub type PinTable { pub readonly grid: Grid, loose_rows: Map<(Size, Text), Size> }

pub fn PinTable.loose_row(self, pin: Size, wire_name: Text) -> Size {
  @loose_rows.get((pin, wire_name)) else panic("the wire is loose, and ends at this pin")
}

// A table for each connector. A pin has a row for each wire on it, or a blank one if it has none.
pub fn Schedules.pin_tables(self, loose_wires: LooseWires) -> Map<PlaceId, PinTable> {
  // Every connector has a table with its name on it, and no junction has one.
  claim every id, place in @harness.airframe.places {
    result.get(id)?.grid.title == if place.connector is none { none } else { place.name }
  }

  var wired = Map<Terminal, List<(Str, Row)>>()
  for at, laid in @harness.laid {
    for wire in laid.cable.wires {
      wired.get_or_insert(wire.from, []).push((wire.name, @pin_row(at, wire, wire.from, wire.to)))
      wired.get_or_insert(wire.to, []).push((wire.name, @pin_row(at, wire, wire.to, wire.from)))
    }
  }

  var tables = Map<PlaceId, PinTable>()
  for id, place in @harness.airframe.places {
    invariant every later: PlaceId {
      if later >= id { not tables.has(later) }
    }

    invariant every done, each in @harness.airframe.places[..id] {
      tables.get(done)?.grid.title == if each.connector is none { none } else { each.name }
    }

    connector = place.connector else continue
    var rows = List<Row>(), loose_rows = Map<(Size, Text), Size>()
    for pin, name in connector.pins {
      wires = wired.swap_remove(Terminal { place: id, pin }) else []
      if wires.is_empty() { rows.push(unused_pin_row(name)) }
      for (wire_name, row) in take wires {
        if loose_wires.has(wire_name) { loose_rows[(pin, Text(wire_name))] = rows.size }
        rows.push(row)
      }
    }

    columns: List<Column> = [
      Column { heading: "PIN" },
      Column { heading: "WIRE" },
      Column { heading: "TWIST", is_essential: false },
      Column { heading: "TO" },
      Column { heading: "VIA" },
    ]
    grid = Grid { title: place.name, subtitle: connector.label, columns, rows }
    tables[id] = PinTable { grid, loose_rows }
  }

  tables
}

fn unused_pin_row(name: Str) -> Row {
  Row { cells: [cell(name), cell("–"), cell(""), cell(""), cell("")], tone: :unused }
}

fn Schedules.pin_row(self, cable: Size, wire: Wire, here: Terminal, there: Terminal) -> Row {
  laid = @harness.laid[cable]
  via = match laid.placement {
    :loose(_) => loose_cell()
    :routed(route) => cell(@bundles_along(route, here.place).first() else "jumper")
  }

  airframe = @harness.airframe
  row_for(laid, [
    cell(airframe.pin_name(here)),
    name_cell(wire),
    cell(@twist_names[cable]),
    cell(airframe.terminal_name(there)),
    via,
  ])
}

// Whether the row has the wire's name, and its cutting length or else a flag.
spec fn is_cut_row(row: Row, wire: Wire, cut: Int?) -> Bool {
  row.cells.size >= 2 and row.cells[0].text == wire.name and match cut {
    some(length) => row.cells[1].text.bytes == signed_decimal(length) and row.cells[1].icon is none
    none => row.cells[1].text == "LOOSE" and row.cells[1].icon == :flag
  }
}

spec fn lists_cuts(rows: [Row], wires: [Wire], cut: Int?) -> Bool {
  every wire in wires {
    any row in rows { is_cut_row(row, wire, cut) }
  }
}

pub fn Schedules.cutting_list(self, margins: Margins, loose_wires: LooseWires) -> Grid {
  // Every wire has a row with its length, or with a flag if it's loose, and there are no other
  // rows.
  claim every laid in @harness.laid {
    if cutting_length(@harness.airframe, laid, margins) returns cut {
      lists_cuts(result.rows, laid.cable.wires, cut)
    }
  }

  claim result.rows.size == @harness.laid.sum(laid => laid.cable.wires.size)

  airframe = @harness.airframe
  var rows = List<Row>()
  for at, laid in @harness.laid {
    length = cutting_length(airframe, laid, margins)
    cut = length.map(mm => cell("{mm}")) else loose_cell()
    spec before = rows
    for done, wire in laid.cable.wires {
      invariant rows.size == before.size + done and before.is_prefix_of(rows)
      invariant lists_cuts(rows, laid.cable.wires[..done], length)

      route = match laid.placement {
        :loose(_) => cell(loose_wires.get(wire.name)?.reason else panic("it has a reason"))
        :routed(way) if way.channels.is_empty() => cell("jumper")
        :routed(way) => cell(@bundles_along(way, wire.from.place).join(" "))
      }

      rows.push(row_for(laid, [
        name_cell(wire),
        cut,
        cell(wire.color?.name else ""),
        cell(wire.gauge.map(gauge => "{gauge}") else ""),
        cell(@twist_names[at]),
        cell(airframe.terminal_name(wire.from)),
        cell(airframe.terminal_name(wire.to)),
        route,
      ]))
    }
  }

  Grid {
    title: "Cutting list",
    subtitle: rows.size.with_noun("wire", "wires"),
    columns: [
      Column { heading: "WIRE" },
      Column { heading: "CUT mm", is_number: true },
      Column { heading: "COLOR", is_essential: false },
      Column { heading: "AWG", is_number: true, is_essential: false },
      Column { heading: "TWIST", is_essential: false },
      Column { heading: "FROM" },
      Column { heading: "TO" },
      Column { heading: "ROUTE" },
    ],
    rows,
  }
}

pub fn Schedules.bundle_list(self) -> Grid {
  // Each bundle has a row, whose count is the number of wires in each of its channels.
  claim result.rows.size == @bundles.size
  claim every id, bundle in @bundles {
    every channel in bundle.channels {
      result.rows[id].cells.get(1) is some(count)
        and count.text.bytes == signed_decimal(wires_through(@harness.laid, channel))
    }
  }

  // Its row has its own diameter and bore too.
  claim every id, bundle in @bundles {
    result.rows[id].cells.get(3) == size_cell(bundle.diameter(@harness))
      and result.rows[id].cells.get(4) == size_cell(bundle.bore(@harness))
  }

  airframe = @harness.airframe
  var rows = List<Row>()
  for id, bundle in @bundles {
    load = bundle.load(@harness)
    rows.push(Row {
      cells: [
        cell(bundle_name(id)),
        cell("{bundle.wire_count}"),
        cell("{bundle.length(@harness)}"),
        size_cell(bundle.diameter(@harness)),
        size_cell(bundle.bore(@harness)),
        cell(if load == :plain { "" } else { load.name }),
        cell(airframe.places[bundle.from].name),
        cell(airframe.places[bundle.to].name),
        cell(bundle.channels.map(channel => airframe.channels[channel].name).join(", ")),
      ],
    })
  }

  has_sizes = airframe.has_bores()
    or @harness.laid.any(laid => laid.cable.wires.any(wire => wire.diameter is not none))
  Grid {
    title: "Bundles",
    subtitle: "",
    columns: [
      Column { heading: "BUNDLE" },
      Column { heading: "WIRES", is_number: true },
      Column { heading: "mm", is_number: true },
      Column { heading: "DIA mm", is_number: true, is_essential: has_sizes },
      Column { heading: "BORE mm", is_number: true, is_essential: has_sizes },
      Column { heading: "CARRIES", is_essential: false },
      Column { heading: "FROM" },
      Column { heading: "TO" },
      Column { heading: "CHANNELS" },
    ],
    rows,
  }
}
