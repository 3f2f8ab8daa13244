// All that a caller asks of a plan.
import ./conflicts { Side }

pub data Demands {
  size: Size,
  edges: List<(Int, Int)>,
  together: List<(Int, Int)>,
  pins: List<(Int, Side)>,
  protected: List<Int>,
}
