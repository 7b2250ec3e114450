import ./jacket { Jacket }

fn picture(draw: fn(edit Frame)) -> List<Text> {
  var frame = Frame.new((44, 11))
  draw(edit frame)
  frame.text().lines().map(line => line.trim_end())
}

test "the flat view shows a hole on both edges of the pattern" {
  var design = Design.sample()
  design.sections[0].seam = 0
  piece = Jacket(design).pieces[0]
  expect picture((edit frame) => flat_view(edit frame, piece, Lens {}, false)) == [
    "⡏⠉⠉⠉⠉⠉⠉⠉⠉⠉⠉⠉⠉⠉⠉⠉⠉⠉⠉⠉⠉⠉⠉⠉⠉⠉⠉⠉⠉⠉⠉⠉⠉⠉⠉⠉⠉⠉⠉⠉⠉⠉⠉⢻",
    "⡇                                          ⢻",
    "⡇                                          ⢻",
    "⡇                                          ⢻",
    "⡟⠒⢦⡀                                    ⡠⠖⠚⢻",
    "⡇  ⠹⡄                                  ⡼⠁  ⢻",
    "⡇  ⣰⠃                                  ⢣⡀  ⢻",
    "⣇⡠⠔⠁                                    ⠓⠤⣀⣻",
    "⡇                                          ⢻",
    "⡇                                          ⢻",
    "⣇⣀⣀⣀⣀⣀⣀⣀⣀⣀⣀⣀⣀⣀⣀⣀⣀⣀⣀⣀⣀⣀⣀⣀⣀⣀⣀⣀⣀⣀⣀⣀⣀⣀⣀⣀⣀⣀⣀⣀⣀⣀⣀⣻",
  ]
}

test "the side view shows the dome on its barrel, and the cone's level bottom" {
  expect picture((edit frame) => side_view(edit frame, Design.sample(), :section(0))) == [
    "          ⢸⠉⠉⠉⠉⠉⠉⠉⢹",
    "          ⢸Dome 1 ⢸                     ⢀⣀⡀",
    "          ⢸       ⢸        ⢀⣀⣀⡠⠤⠤⠤⠒⠒⠒⠊⠉⠉⠁ ⡇",
    " ⢸⠉⠉⠉⠉⠉⠉⠉⠉⠙⠻⠭⢍⣉⣉⠭⠭⠛⠉⠉⠉⠉⠉⠉⢹⠉⠁              ⡇",
    " ⢸                       ⢸                ⡇",
    " ⢸                       ⢸                ⡇",
    " ⢸                       ⢸                ⡇",
    " ⢸       Barrel 1        ⢸    Cone 2      ⡇",
    " ⢸                       ⢸                ⡇",
    " ⢸                       ⢸                ⡇",
    " ⢸⣀⣀⣀⣀⣀⣀⣀⣀⣀⣀⣀⣀⣀⣀⣀⣀⣀⣀⣀⣀⣀⣀⣀⣸⣀⣀⣀⣀⣀⣀⣀⣀⣀⣀⣀⣀⣀⣀⣀⣀⡇",
  ]
}

test "the side view shows every seam, and dashes those on the far side" {
  var design = Design { ..Design.sample(), uprights: [] }
  (design.sections[0].panels, design.sections[0].seam) = (3, 75)
  (design.sections[1].panels, design.sections[1].seam) = (2, 310)
  expect picture((edit frame) => side_view(edit frame, design, :section(0))) == [
    "                                       ⢀⣀⣀⡠⢤",
    "                           ⢀⣀⣀⡠⠤⠤⠔⠒⠒⠊⠉⠉⠁   ⢸",
    "⡏⠉⠉⠉⠉⠉⠉⠉⠉⠉⠉⠉⠉⠉⠉⠉⠉⠉⠉⠉⠉⠉⠉⠉⠉⢹⠉⠁       ⣀⣀⣀⡠⠤⠤⠤⠒⢺",
    "⡗⠒⠒⠒⠒⠒⠒⠒⠒⠒⠒⠒⠒⠒⠒⠒⠒⠒⠒⠒⠒⠒⠒⠒⠒⢺⠤⠔⠒⠒⠒⠉⠉⠉⠉        ⢸",
    "⡇                        ⢸                 ⢸",
    "⡏ ⠉ ⠉ ⠉ ⠉ ⠉ ⠉ ⠉ ⠉ ⠉ ⠉ ⠉ ⠉⢸                 ⢸",
    "⡇        Barrel 1        ⢸     Cone 2      ⢸",
    "⡇                        ⢸                 ⢸",
    "⡇                        ⢸⡀⢀⡀⢀⡀⢀⡀⢀⡀⠠⠄⠠⠄⠠⠄⠠⠄⢸",
    "⡇                        ⢸                 ⢸",
    "⠛⠛⠛⠛⠛⠛⠛⠛⠛⠛⠛⠛⠛⠛⠛⠛⠛⠛⠛⠛⠛⠛⠛⠛⠛⠛⠒⠒⠒⠒⠒⠒⠒⠒⠒⠒⠒⠒⠒⠒⠒⠒⠒⠚",
  ]
}
