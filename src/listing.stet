// The parts of the report that grow with the show: a line for each overload, and with --scenes a
// row for each joint in each scene. None can be printed until the whole show has been read, so
// their figures are kept packed, in a few bytes each.
import leb128
import printf { replace_control_chars }
import unicode
import ./figures { Demand }
import ./gauge { Figure, Gauge }
import ./motion { Totals }
import ./motor { Motor, PeakRating, Rate }
import ./rig { Joint }
import ./show { Part, Scene }

// `packed` has a scene's overloads up to `rows_at`, and then its rows.
data Entry { name: Text, start: Size, rows_at: Size, packed: List<u8> }

// `standing` has the packed figures for a scene in which the joint stands still, once there's been
// one. They're the same in every such scene.
data Member { name: Text, motor: Motor, gauge: Gauge, standing: List<u8> = [] }

// The widths are of the table's columns.
pub type Listing {
  members: List<Member>,
  rate: Rate,
  pub readonly has_rows: Bool,
  entries: List<Entry> = [],
  scene_width: Size = "scene".size,
  joint_width: Size,
  last_start: Size = 0,
  figure_widths: List<Size> = Demand.all.map(demand => demand.heading.size),
  scratch: List<u8> = [],
}

pub fn Listing.new(joints: [Joint], rate: Rate, has_rows: Bool) -> Listing {
  members = joints.map(joint => {
    motor = Motor(joint, rate)
    Member { name: joint.name, gauge: Gauge(motor), motor }
  })

  var joint_width: Size = "joint".size
  for joint in joints { joint_width = max(joint_width, width_of(joint.name)) }
  Listing { members, rate, has_rows, joint_width }
}

// Scenes may come in any order.
pub fn Listing.add(edit self, scene: Scene) {
  var packed = replace(edit @scratch, [])
  packed.clear()
  for joint, part in scene.parts { @pack_overloads(joint, part, scene.start, edit packed) }

  rows_at = packed.size
  if @has_rows {
    for joint, part in scene.parts { @pack_row(joint, part.totals, edit packed) }
    @scene_width = max(@scene_width, width_of(scene.name))
    @last_start = max(@last_start, scene.start)
  }

  if not packed.is_empty() {
    @entries.push(Entry { name: scene.name, start: scene.start, rows_at, packed: copy packed[..] })
  }

  @scratch = packed
}

// Puts the scenes in order, once they've all been added.
pub fn Listing.finish(edit self) { @entries.sort_by(entry => entry.start) }

fn Listing.pack_overloads(self, joint: Size, part: Part, start: Size, edit packed: List<u8>) {
  for overload in part.overloads {
    leb128.put(edit packed, u64(2 * joint + Int(overload.rating is :torque)))
    leb128.put(edit packed, u64(overload.frame - start))
    _ = @members[joint].pack(demand_of(overload.rating), part.totals, edit packed)
  }
}

table demand_of(rating: PeakRating) -> Demand {
  :speed  => :speed
  :torque => :torque
}

// A row is a byte that says whether the joint stands still, and then its figures if it doesn't.
fn Listing.pack_row(edit self, joint: Size, totals: Totals, edit packed: List<u8>) {
  is_standing = totals.peak_step == 0 and totals.squared_accelerations == 0
  packed.push(u8(is_standing))
  if not is_standing {
    @members[joint].pack_all(totals, edit packed, edit @figure_widths)
  } else if @members[joint].standing.is_empty() {
    var standing = List<u8>()
    @members[joint].pack_all(totals, edit standing, edit @figure_widths)
    @members[joint].standing = standing
  }
}

fn Member.pack_all(self, totals: Totals, edit packed: List<u8>, edit widths: [Size]) {
  for at, demand in Demand.all {
    widths[at] = max(widths[at], @pack(demand, totals, edit packed))
  }
}

// A figure is twice its units and then any percentage. One that the gauge can't give is an odd
// number, which has the size of the text that follows. Returns how wide it is when it's written.
inline fn Member.pack(self, demand: Demand, totals: Totals, edit packed: List<u8>) -> Size {
  if @gauge.figure(demand, totals) is some(figure) {
    leb128.put(edit packed, u64(2 * figure.units))
    if demand.is_rated { leb128.put(edit packed, u64(figure.percent)) }
    figure.width(demand)
  } else {
    text = figures.exact(demand, @motor, totals)
    leb128.put(edit packed, u64(2 * text.size + 1))
    packed.extend(text)
    text.size
  }
}

type Unpacked = figure(Figure) | text([u8])

inline fn unpack(demand: Demand, packed: [u8], edit at: Int) -> Unpacked {
  first = unpack_number(packed, edit at)
  if first % 2 == 1 {
    at += first / 2
    return :text(packed[at - first / 2..at])
  }

  percent = if demand.is_rated { unpack_number(packed, edit at) } else { 0 }
  :figure(Figure { units: first / 2, percent })
}

inline fn unpack_number(packed: [u8], edit at: Int) -> Int {
  Int(leb128.read(packed, edit at) else panic("a number was packed here"))
}

// Writes at the end of `cell`.
inline fn Unpacked.write(self, demand: Demand, edit cell: [u8]) {
  match self {
    :figure(figure) => figure.write(demand, edit cell)
    :text(text) => cell[cell.size - text.size..].copy_from(text)
  }
}

// Some successive scenes' lines of one kind.
pub data Page { kind: PageKind, from: Size, to: Size }

pub type PageKind = overloads | rows

// Cuts the lines into pages that can be written at the same time. Each has about `packed_bytes`.
pub fn Listing.pages(self, kind: PageKind, packed_bytes: Size) -> List<Page> {
  var pages = List<Page>(), from: Size = 0, size: Size = 0
  for at, entry in @entries {
    size += match kind {
      :overloads => entry.rows_at
      :rows => entry.packed.size - entry.rows_at
    }

    if size == 0 or (size < packed_bytes and at + 1 < @entries.size) { continue }
    pages.push(Page { kind, from, to: at + 1 })
    (from, size) = (at + 1, 0)
  }

  pages
}

pub fn Listing.page_text(self, page: Page) -> List<u8> {
  match page.kind {
    :overloads => @overload_lines(@entries[page.from..page.to])
    :rows => @rows(@entries[page.from..page.to])
  }
}

fn Listing.overload_lines(self, entries: [Entry]) -> List<u8> {
  joints = @members.map(member => replace_control_chars(member.name))
  var lines = List<u8>()
  for entry in entries {
    scene = replace_control_chars(entry.name)
    var at = 0
    while at < entry.rows_at {
      which = unpack_number(entry.packed, edit at)
      rating = if which % 2 == 1 { PeakRating.torque } else { PeakRating.speed }
      when = figures.seconds(entry.start + unpack_number(entry.packed, edit at), @rate)
      lines.extend("  {joints[which / 2]} exceeds its peak {rating.name} at {when} s, in {scene}. ")
      lines.extend(if rating is :speed { "Peak deg/s " } else { "Peak Nm " })

      demand = demand_of(rating)
      match unpack(demand, entry.packed, edit at) {
        :figure(figure) => {
          lines.grow_by(figure.width(demand), ' ')
          figure.write(demand, edit lines)
        }
        :text(text) => lines.extend(text)
      }

      lines.extend(".\n")
    }
  }

  lines
}

// The table is laid out as unicode.format_table would do it.
const gap = "  "

pub fn Listing.headings(self) -> Text {
  var line = left_cell("scene", @scene_width) + left_cell("joint", @joint_width)
  line.add("starts s".pad_start(@start_width()))
  for at, demand in Demand.all { line.add(gap + demand.heading.pad_start(@figure_widths[at])) }
  line + "\n"
}

fn Listing.start_width(self) -> Size {
  max("starts s".size, figures.seconds(@last_start, @rate).size)
}

fn Listing.rows(self, entries: [Entry]) -> List<u8> {
  joints = @members.map(member => left_cell(member.name, @joint_width))
  start_width = @start_width()
  figures_width = @figure_widths.sum(width => gap.size + width)
  row_width = @scene_width + @joint_width + 2 * gap.size + start_width + figures_width + 1

  var lines = List<u8>()
  lines.reserve(entries.size * joints.size * row_width)
  for entry in entries {
    scene = left_cell(entry.name, @scene_width)
    start = figures.seconds(entry.start, @rate).pad_start(start_width)
    blank_figures = "{start}{" ".repeat(figures_width)}\n"
    var at: Int = entry.rows_at
    for joint, member in @members {
      lines.extend(scene)
      lines.extend(joints[joint])
      lines.extend(blank_figures)

      edit cells = lines[lines.size - 1 - figures_width..]
      is_standing = entry.packed[at] == 1
      at += 1
      if is_standing {
        _ = @write_figures(member.standing, 0, edit cells)
      } else {
        at = @write_figures(entry.packed, at, edit cells)
      }
    }
  }

  lines
}

// Returns where the row's packed figures end.
fn Listing.write_figures(self, packed: [u8], start: Int, edit cells: [u8]) -> Int {
  var at = start, end: Size = 0
  for column, demand in Demand.all {
    end += gap.size + @figure_widths[column]
    unpack(demand, packed, edit at).write(demand, edit cells[..end])
  }

  at
}

// A name with its padding, and the gap after it.
fn left_cell(name: Str, width: Size) -> Text {
  shown = as_shown(name)
  shown + " ".repeat(width - unicode.display_width(shown) + gap.size)
}

fn width_of(name: Str) -> Size { unicode.display_width(as_shown(name)) }

// A table replaces or drops the characters that could break it.
fn as_shown(name: Str) -> Text {
  if name.bytes.all(byte => ' ' <= byte <= '~') { return name }
  unicode.format_table([[name, "|"]], []).trim_suffix("{gap}|\n")
}
