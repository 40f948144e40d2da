// The `show` command.
import server/scenarios { run_command }
import ../main { printed, with_tool }

test "show draws a train from its arguments or from standard input" with scenarios {
  picture = printed([` ___   ___`, `< 2 |-| 1 >`, `_o_o___o_o_`, ` (1)   (2)`])
  with_tool(() => {
    expect run_command("show -2 1") == picture
    expect run_command("show '-2, +1'") == picture
    expect run_command("show", input: "-2\n1\n") == picture
  })
}

test "show draws a long train in rows" with scenarios {
  input = "5 -23 1 12 -7 18 -2 9 20 -14 3 -11 22 6 -16 10 -19 4 13 -21 8 -15 17\n"
  with_tool(() => {
    expect run_command("show", input) == printed([
      ` ____   ____   ____   ____   ____   ____   ____   ____   ____   ____   ____`,
      `|  5 >-< 23 |-|  1 >-| 12 >-<  7 |-| 18 >-<  2 |-|  9 >-| 20 >-< 14 |-|  3 >-`,
      `_o__o___o__o___o__o___o__o___o__o___o__o___o__o___o__o___o__o___o__o___o__o__`,
      `  (1)    (2)    (3)    (4)    (5)    (6)    (7)    (8)    (9)   (10)   (11)`,
      "",
      ` ____   ____   ____   ____   ____   ____   ____   ____   ____   ____   ____`,
      `< 11 |-| 22 >-|  6 >-< 16 |-| 10 >-< 19 |-|  4 >-| 13 >-< 21 |-|  8 >-< 15 |-`,
      `_o__o___o__o___o__o___o__o___o__o___o__o___o__o___o__o___o__o___o__o___o__o__`,
      ` (12)   (13)   (14)   (15)   (16)   (17)   (18)   (19)   (20)   (21)   (22)`,
      "",
      ` ____`,
      `| 17 >`,
      `_o__o_`,
      ` (23)`,
    ])
  })
}
