// What each stage of building a column leaves behind, and the order of its levels.

part of column

spec fn Block.is_read_from(self, lane: rows.Lane, level: Level) -> Bool {
  identical(@log_height[lane], -ln(F32(level.pressure) * 0.001))
    and identical(@coldness[lane], F32(freezing) / (F32(level.temperature) + F32(freezing)))
    and identical(@humidity[lane], F32(level.humidity) * 0.01)
}

spec fn Block.is_saturated_from(self, dry: Block) -> Bool {
  identical(@log_height, dry.log_height)
    and identical(@humidity, dry.humidity)
    and every lane in 0..lanes {
      identical(
        @saturated_share[lane],
        moist_air.saturated_share(
          dry.coldness[lane],
          moist_air.log_temperature_at(dry.coldness[lane]),
          dry.log_height[lane],
        ),
      )
    }
}

spec fn has_little_vapor(blocks: [Block], end: Int) -> Bool {
  end <= blocks.size * lanes
    and every level in 0..end { not (blocks[level / lanes].share(level % lanes) > 0.1) }
}

pub proof fn lanes_are_in_order(row: Row, lower: rows.Lane, upper: rows.Lane) {
  require is_in_range(row), is_in_order(row), lower <= upper
  claim row[lower] <= row[upper]
}

pub proof fn levels_are_in_order(column: Column, lower: Size, upper: Size) {
  require lower <= upper < column.levels.size
  claim column.air(lower).log_height <= column.air(upper).log_height

  prove every level in lower..upper + 1 {
    column.air(lower).log_height <= column.air(level).log_height
  }
}
