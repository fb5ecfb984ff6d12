// Row by row, from the top.
pub fn every_spot() -> List<Spot> { List.filled_by(cell_count, Spot.at_index) }
