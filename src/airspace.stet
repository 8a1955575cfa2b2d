// The made-up airspace: its sectors, the blocks that they may be combined into, and the permitted
// ways to share them among controllers.

// `east` and `north` are nautical miles from the airspace's southwest corner. `level` is a flight
// level, in hundreds of feet.
pub data Point { east: Int, north: Int, level: Int }

// `high` is left out, so that a point on a border belongs to just one of the sectors that share it.
pub data Extent { low: Int, high: Int }

pub data Volume { east: Extent, north: Extent, level: Extent }

pub fn Extent.has(self, value: Int) -> Bool { @low <= value < @high }

pub fn Volume.has(self, point: Point) -> Bool {
  @east.has(point.east) and @north.has(point.north) and @level.has(point.level)
}

const western = Extent { low: 0, high: 100 }
const eastern = Extent { low: 100, high: 240 }
const southern = Extent { low: 0, high: 80 }
const northern = Extent { low: 80, high: 160 }
const full_depth = Extent { low: 0, high: 160 }
const lower = Extent { low: 0, high: 245 }
const upper = Extent { low: 245, high: 460 }

// The chart stacks the sectors in this order.
pub table Sector | code: Str | east: Extent | north: Extent | level: Extent {
  west_high      | "WH"      | western      | full_depth    | upper
  west_low       | "WL"      | western      | full_depth    | lower
  north_high     | "NH"      | eastern      | northern      | upper
  north_low      | "NL"      | eastern      | northern      | lower
  south_high     | "SH"      | eastern      | southern      | upper
  south_low      | "SL"      | eastern      | southern      | lower
}

pub fn Sector.volume(self) -> Volume { Volume { east: @east, north: @north, level: @level } }

// The sectors fill the airspace, with no gap and no overlap.
claim every point: Point {
  Sector.all.count(sector => sector.volume().has(point))
    == if 0 <= point.east < 240 and 0 <= point.north < 160 and 0 <= point.level < 460 {
      1
    } else {
      0
    }
}

pub table Airport | title: Str | point: Point {
  westport        | "Westport" | Point { east: 40, north: 70, level: 0 }
  norham          | "Norham"   | Point { east: 180, north: 125, level: 0 }
  sutton          | "Sutton"   | Point { east: 170, north: 35, level: 0 }
}

// What one controller works: the sectors from `first` to `last`. It's overloaded in any minute when
// it, or any block that it contains, has more than its `capacity` of flights.
pub table Block | title: Str  | first: Sector | last: Sector | capacity: Int {
  whole         | "ALL"       | :west_high    | :south_low   | 18
  northwest     | "NORTHWEST" | :west_high    | :north_low   | 16
  east          | "EAST"      | :north_high   | :south_low   | 16
  west          | "WEST"      | :west_high    | :west_low    | 14
  north         | "NORTH"     | :north_high   | :north_low   | 14
  south         | "SOUTH"     | :south_high   | :south_low   | 14
  west_high     | "WH"        | :west_high    | :west_high   | 12
  west_low      | "WL"        | :west_low     | :west_low    | 10
  north_high    | "NH"        | :north_high   | :north_high  | 12
  north_low     | "NL"        | :north_low    | :north_low   | 10
  south_high    | "SH"        | :south_high   | :south_high  | 12
  south_low     | "SL"        | :south_low    | :south_low   | 10
}

pub fn Block.has(self, sector: Sector) -> Bool { Int(@first) <= Int(sector) <= Int(@last) }

// Whether it has all of the other's sectors. A block contains itself.
pub fn Block.contains(self, other: Block) -> Bool {
  claim result == every sector: Sector { @has(sector) or not other.has(sector) }

  @has(other.first) and @has(other.last)
}

pub fn Block.overlaps(self, other: Block) -> Bool {
  claim result == any sector: Sector { @has(sector) and other.has(sector) }

  @has(other.first) or other.has(@first)
}

// The permitted groupings, from the fewest controllers to the most.
pub table Grouping   | blocks: [Block] {
  combined           | [:whole]
  west_apart         | [:west, :east]
  south_apart        | [:northwest, :south]
  areas              | [:west, :north, :south]
  west_layers_apart  | [:west_high, :west_low, :east]
  south_layers_apart | [:northwest, :south_high, :south_low]
  west_split         | [:west_high, :west_low, :north, :south]
  north_split        | [:west, :north_high, :north_low, :south]
  south_split        | [:west, :north, :south_high, :south_low]
  west_joined        | [:west, :north_high, :north_low, :south_high, :south_low]
  north_joined       | [:west_high, :west_low, :north, :south_high, :south_low]
  south_joined       | [:west_high, :west_low, :north_high, :north_low, :south]
  all_split          | [:west_high, :west_low, :north_high, :north_low, :south_high, :south_low]
}

// Every sector is worked by exactly one controller.
claim every grouping: Grouping {
  every sector: Sector { grouping.blocks.count(block => block.has(sector)) == 1 }
}

pub fn Grouping.controllers(self) -> Size { @blocks.size }

pub fn groupings_for(staff: Int) -> List<Grouping> {
  Grouping.all.filter(grouping => grouping.controllers() <= staff)
}

pub fn Grouping.block_of(self, sector: Sector) -> Block {
  @blocks.first_where(block => block.has(sector)) else panic("a grouping covers every sector")
}

pub fn Grouping.title(self) -> Text { @blocks.map(block => block.title).join("/") }
