import ./fixtures { ada, domino_day, plain_order }

fn drawn(picture: Scene) -> List<Text> {
  var frame = Frame.new((width, height))
  picture.draw(edit frame)
  frame.text().lines().map(line => "{line.trim_end()}")
}

test "the tree shows what's in sight, who watches the nut and who will bicker" {
  expect drawn(Scene.of(domino_day())) == [
    `                   (O> !`,
    ` .&%&.      ,%&%,  /)) Dot  .&%&.      ,%&%,   &%.&%`,
    `─────9────────23──/─"──22───────21───────12───────4───`,
    `                            <O) !!`,
    `   ,%&%,   &%.&%            ((\ Cal`,
    `─────10───────16──╌╌╌(@@)╌╌━━"━\20━━━━━━━13━━━━━━━5━━━`,
    `                            <O)`,
    `  &%.&%   .&%&.             ((\ Bix  ,o> you`,
    `─────11───────17──━━━━━18━━━━"━\19━━━━━━━14━━━━━━━6━━━`,
    `                                     <o)`,
    ` .&%&.      ,%&%,                    ((\ Ada`,
    `─────1────────2───━━━━━3━━━━━━━━15━━━━"━\8━━━━━━━━7━━━`,
  ]
}

test "a preening bird shows how long it has left" {
  var today = domino_day()
  _ = today.play(plain_order(), :crowd(ada))
  _ = today.play(plain_order(), :wait)
  expect drawn(Scene.of(today))[0].trim() == "(-> z5   (-> z5"
}
