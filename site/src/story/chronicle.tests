import shading { vec2 }
import ../helpers/towns { grown, penham_in }

test "the chronicle tells of the founding, each era, each bridge and each milestone, in order" {
  world = penham_in(1460)
  entries = of(world)
  expect entries[0] == Entry { month: 0, text: "A market is chartered at Penham." }
  expect entries.map(entry => entry.month) == entries.map(entry => entry.month).sorted()
  expect entries.count(entry => entry.text.contains("Bridge"))
    == world.town.streets.count(street => street.is_bridge)
    > 0
  expect entries.first_where(entry => entry.text.contains("250 households"))?.month
    == world.town.lots.filter(lot => not lot.is_church)[249].built
  expect entries.any(entry => entry.text.contains("guilds") and entry.month >= 200 * 12)
  expect not entries.any(entry => entry.text.contains("Crown's") or entry.text.contains("city"))
}

test "the census doesn't count churches as households" {
  set_time_limit(5m)
  world = grown(4, 2000, sites: [vec2(1000, 560)])
  entry = of(world).first_where(entry => entry.text.contains("census")) else panic("it's too small")
  expect world.town.lots.count(lot => not lot.is_church and lot.built <= entry.month) >= 5000
}

test "each count of households is dated to the month when the houses first came to that many" {
  set_time_limit(5m)
  world = grown(each(4, 7, 23, 29), 2000)
  houses = world.town.lots.filter(lot => lot.tax > 0)
  counts: List<(Size, Text)> = [
    (1, "begin to pay"), (250, "250 house"), (1000, "thousandth"), (2500, "2,500 house"),
    (5000, "5,000 house"),
  ]
  for (count, words) in counts {
    entry = of(world).first_where(told => told.text.contains(words))
    expect entry?.month == houses.get(count - 1)?.built
  }
}
