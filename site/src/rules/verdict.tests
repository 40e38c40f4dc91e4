import ./advice { advise }
import ./air { Breeze }
import ./playing { do_chore, follow_advice, hold, tray_of }
import ./stock { Kind }
import ./vector { xy }
import ./world { with_spilled }

fn words(world: World) -> Text? {
  found = try verdict(world)
  "{found.heading()}: {found.figures()}"
}

test "there's no verdict while a basket or the tray has anything, or the sack has nothing" {
  expect words(tray_of(1, [])) is none and words(tray_of(1, [(:kernel, 5)])) is none
  var world = tray_of(1, [(:kernel, 5)], waiting: [:thin_grain])
  do_chore(edit world, :bag)
  expect words(world) is none
}

test "all the kernels and one husk aren't a perfect harvest, and a coated kernel isn't counted" {
  set_time_limit(120s)
  (kernels, other, figures) = each(
    (1000, Kind.husk, "1,000 of 1,000 kernels, 99.9% pure"[..]),
    (999, Kind.coated, "999 of 1,000 kernels, 99.9% pure"),
  )

  var world = tray_of(1, [(:kernel, kernels), (other, 1)])
  do_chore(edit world, :bag)
  expect words(world) == "The harvest is in: {figures}"
}

test "three kernels on the ground can still be scooped up and bagged, and then none is lost" {
  set_time_limit(120s)
  var world = with_spilled(tray_of(1, [(:kernel, 1000)]), 3, xy(700.0, 0.0))
  var breeze: Breeze = 5
  do_chore(edit world, :bag)
  expect words(world) == "The harvest is in: 997 of 1,000 kernels, 100.0% pure"
  world.tick(:scoop(xy(700.0, 0.0)), breeze)
  expect words(world) is none
  hold(edit world, :nothing, 4.0)
  expect words(world) is none and advise(world) == :next(:bag)
  follow_advice(edit world, edit breeze)
  expect words(world) == "Not a kernel lost: 1,000 of 1,000 kernels, 100.0% pure"
}
