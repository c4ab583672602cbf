// What holds of a run as a whole.
import ./runs { refusal_in_a, refusal_of, updated }

test "a misplaced mark and a full message are refused" {
  expect refusal_of(["// @frequent"])
    == "0.proto:1: @frequent has to be at the end of a field's line"
  expect refusal_of([`message A { reserved 1 to max; bool a; }`])
    == "0.proto:1: there's no number left for a"
}

test "a release has to be numbered" {
  expect refusal_in_a("", ["bool a;"]) == "a has no valid number, so this file can't have shipped"
}

test "a file's enums are reported after its messages, in the order written" {
  expect updated([`enum E { A; } message M { enum F { B; } bool c; } enum G { D; }`]).1
      .map(line => line.split(' ').list()[1])
    == ["M.c", "E.A", "M.F.B", "G.D"]
}
