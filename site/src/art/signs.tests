import ../rules/farmer { lead_to, raised_until }
import ../rules/looks { Look }

test "a chick shows hearts only while it's learning, and doubt only for a stranger" {
  (day, look, feeling) = each(
    (2, Look(:red, :round, :glide), Feeling.calm),
    (2, Look(:brown, :round, :glide), Feeling.growing_love),
    (2, Look(:brown, :tall, :glide), Feeling.doubt),
    (6, Look(:brown, :round, :glide), Feeling.calm),
  )
  var game = raised_until(day, [])
  game.play(:dress(:teapot, look))
  game.play(:wake)
  lead_to(edit game, Vector(300.0, 350.0))
  expect feeling_of(game.kitchen, game.kitchen.floor.scene(), 0) == feeling
}
