// Returns the numbers from 0 up to `count`, such as every label of an axis or every cell of a grid.
pub fn indexes(count: Size) -> List<Size> {
  claim result.size == count and every at, index in result { index == at }

  List.filled_by(count, index => index)
}
