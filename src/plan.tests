import ./helpers { links_text, plan_of }

fn Plan.chain_text(self, name: Text) -> Text {
  station = @catalog.stations.find(name) else panic("there's no such station")
  links_text(@chain_of(station))
}

test "a station's chain is made of its own passes" {
  plan = plan_of("Kiruna,AQUA,10,20\nPerth,TERRA,0,500\nKiruna,TERRA,15,30\nPerth,AQUA,20,40\n")
  expect plan.chain_text("Kiruna") == "gap 0-10, AQUA 10-20, TERRA 20-30, gap 30-86400"
  expect plan.chain_text("Perth") == "TERRA 0-500, gap 500-86400"
}

test "passes that cross midnight stretch their own station's day, and no other" {
  plan = plan_of("Kiruna,AQUA,-60,60\nPerth,TERRA,86000,86500\n")
  expect plan.chain_text("Kiruna") == "AQUA -60-60, gap 60-86400"
  expect plan.chain_text("Perth") == "gap 0-86000, TERRA 86000-86500"
}

test "a station that sees nothing still has a day" {
  expect plan_of("Kiruna,AQUA,7,7").chain_text("Kiruna") == "gap 0-86400"
}

test "the furthest times can be planned" {
  plan = plan_of("Kiruna,AQUA,-86400,172800\n")
  expect plan.chain_text("Kiruna") == "AQUA -86400-172800"
  expect plan.day_of(plan.catalog.passes[0].station).length() == 259_200
}
