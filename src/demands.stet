// All that a caller asks of a plan.

pub data Demands {
  size: Size,
  edges: List<(Int, Int)>,
  together: List<(Int, Int)>,
  protected: List<Int>,
}
