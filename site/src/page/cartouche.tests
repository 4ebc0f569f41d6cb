import test_tabs { BrowserTab, css, wait }
import ../helpers/pictures { small_window }
import ../helpers/tabs { open_map, tap_market }
import ../helpers/towns { penham, penham_in, penham_site }

with test_tabs

fn expect_accounts(tab: BrowserTab, year: Int, title: Str = "Charter lanes") {
  town = penham_in(year).town
  taxes = town.lots.sum(lot => lot.tax * (year - 1200 - lot.built / 12))
  spent = town.streets.sum(street => street.price) + town.walls.sum(wall => wall.price)
  expect tab.texts(css(".subtitle")) == ["{title} · {town.lots.size.with_commas()} lots"]
  expect tab.texts(css(".ledger div")) == [
    "Founding purse 25,000",
    "+ Taxes {taxes.with_commas()}",
    "− Construction {spent.with_commas()}",
    "Treasury {(25_000 + taxes - spent).with_commas()}",
  ]
}

test "the ledger and the chronicle are those of the year that's shown" {
  set_time_limit(10m)
  tab = open_map(penham, window: small_window)
  tap_market(tab, penham_site)
  tab.type("Year", "1260")
  wait(5s)
  expect_accounts(tab, 1260)
  expect tab.has_text(css(".chronicle"), "The first block is closed")
  tab.type("Year", "1231")
  expect_accounts(tab, 1231)

  tab.type("Year", "1200")
  expect tab.texts(css("h1")) == ["Penham 1200"]
  expect tab.texts(css(".chronicle li")) == ["1200 A market is chartered at Penham."]
}

test "the ledger counts the wall only as far as it had been built" {
  set_time_limit(10m)
  tab = open_map(penham, window: small_window)
  tap_market(tab, penham_site)
  tab.type("Year", "1600")
  wait(30s)
  expect_accounts(tab, 1600, title: "Crown avenues")
  expect 0 < penham_in(1390).town.walls.size < penham_in(1450).town.walls.size
  tab.type("Year", "1450")
  expect_accounts(tab, 1450, title: "Guild rings")
  tab.type("Year", "1390")
  expect_accounts(tab, 1390)
  tab.type("Year", "1384")
  expect_accounts(tab, 1384)
}
