import ./point { Point }

pub table Direction | x: Int | y: Int {
  left              | -1     | 0
  up                | 0      | -1
  down              | 0      | 1
  right             | 1      | 0
}

pub fn Direction.step(self, distance: Int) -> Point { Point { x: @x, y: @y }.times(distance) }
