// Why something that the viewer asked for wasn't done. The page has a notice for each reason.

pub type Refusal =
  | head_near_head
  | head_near_rock
  | too_many_heads
  | fully_grown
  | boulder_near_head
  | too_many_boulders
  | shark_out_of_sight
