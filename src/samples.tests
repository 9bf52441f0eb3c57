// Netlists that the tests of several modules use.

// Each collector feeds the other base through `feedback`. The loop's gain is about 100k / feedback.
pub fn flip_flop(feedback: Str) -> Text {
  """
    V1 top 0 5
    R1 top c1 1k
    R2 top c2 1k
    R3 c1 b2 {feedback}
    R4 c2 b1 {feedback}
    Q1 c1 b1 0 npn
    Q2 c2 b2 0 npn
    """
}
