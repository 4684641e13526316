// Paints a ledge so that its fate can be read from its shape, and not just from its color.
import ../rules/cliff { Shade }
import ../rules/forecast { Fate }
import ./pixels { Sprite, sprite }

// In these drawings, T is the ledge's top, B its body, U its underside and O a dot.
table shape(fate: Fate, rolls_left: Int) -> Str {
  :staying   | 3 => three_dots
  :staying   | 2 => two_dots
  :staying   | _ => one_dot
  :vanishing | _ => cracked
  :appearing | _ => gathering
  :absent    | _ => outline
}

const three_dots = """
  TTTTTTTTTTTT
  BBBBBBBBBBBB
  BBOOBOOBOOBB
  UBBBBBBBBBBU
  .UUUUUUUUUU.
  """

const two_dots = """
  TTTTTTTTTTTT
  BBBBBBBBBBBB
  BBBOOBBOOBBB
  UBBBBBBBBBBU
  .UUUUUUUUUU.
  """

const one_dot = """
  TTTTTTTTTTTT
  BBBBBBBBBBBB
  BBBBBOOBBBBB
  UBBBBBBBBBBU
  .UUUUUUUUUU.
  """

const cracked = """
  TTeTTTTTTeTT
  BBBeBBBBeBBB
  BBeBBOOBBeBB
  eBeBBBBBBeBe
  .e.eeeeee.e.
  ............
  ...e....e...
  """

const gathering = """
  TT.TT.TT.TT.
  .B.B.B.B.B.B
  T.B.B.B.B.B.
  .B.B.B.B.B.T
  ..T.T.T.T.T.
  """

const outline = """
  .TT..TT..TT.
  ............
  .U........U.
  ............
  ...U.UU.U...
  """

pub fn ledge(shade: Shade, fate: Fate, rolls_left: Int) -> Sprite {
  (top, body, underside, dot) = match shade {
    :pale => ("c", "c", "m", "s")
    :black => ("t", "k", "s", "t")
  }

  sprite(
    shape(fate, rolls_left)
      .replace("T", top)
      .replace("B", body)
      .replace("U", underside)
      .replace("O", dot)
  )
}
