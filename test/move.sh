#!/bin/sh
# Takes README.md's own steps for moving a town, proves their claim, and tests them on drawn tables.
set -eu

package=$PWD
work=$(mktemp -d)
trap 'rm -rf "$work"' EXIT
cd "$work"

mkdir src
awk '
  /^```/ { if (block ~ /fn move_town/) printf "%s", block; block = ""; next }
         { block = block $0 "\n" }
' "$package/README.md" > src/main.stet

cat > src/main.tests <<'END'
// A product has a town's name, so that one could be confused with the other.
type Product = milk | hull
type Town = leeds | york | hull
type Region = north | east | west
type Note = recall | flooded

data Sighting { product: Product, town: Town, value: Int }
type Place = product_in_town(Product, Town) | town(Town) | product(Product) | region(Region)
data Contents { is_town_first: Bool, sightings: List<Sighting>, stops: List<(Place, Note)> }

fn scope_of(place: Place) -> Scope {
  match place {
    :product_in_town(product, town) => Scope([("product", product.name), ("town", town.name)])
    :town(town) => Scope([("town", town.name)])
    :product(product) => Scope([("product", product.name)])
    :region(region) => Scope([("region", region.name)])
  }
}

// Builds a table from nothing, with each town in its region from the start.
fn table_of(contents: Contents, regions: [Region; 3]) -> Totals {
  var places = Hierarchy(["town", "region"])
  for region in Region.all { places.add_path("region", [region.name]) }
  for town in Town.all { places.add_path("town", [town.name, regions[Int(town)].name]) }

  hierarchies: List<Hierarchy> = [places, Hierarchy(["product"])]
  var table = Totals(Ladder(if contents.is_town_first { hierarchies } else { hierarchies.reversed() }, [
    Level { keeps: ["product", "town"] },
    Level { keeps: ["town"] },
    Level { keeps: ["region"] },
    Level { keeps: ["product"] },
  ]))

  for id, seen in contents.sightings {
    names: List<Text> = [seen.town.name, seen.product.name]
    key = if contents.is_town_first { names } else { names.reversed() }
    table.add("{id}", Observation { key, value: seen.value, source: "ann", at: Moment.epoch() })
  }

  for (place, note) in contents.stops {
    table.stop(scope_of(place), note.name) catch :already_stopped(_, _) {}
  }

  table
}

// Tables that are alike in these are proved to give the same answers.
fn expect_alike(a: Totals, b: Totals) {
  expect a.observations == b.observations
  expect a.ladder.stops == b.ladder.stops and a.ladder.levels == b.ladder.levels
  expect a.ladder.hierarchies.map(each => each.paths())
    == b.ladder.hierarchies.map(each => each.paths())
}

test "a table is as if a town that was moved had always been there"
    (contents: Contents, regions: [Region; 3], town: Town, to: Region) {
  var table = table_of(contents, regions), after = regions
  move_town(edit table, town.name, [to.name])
  after[Int(town)] = to
  expect_alike(table, table_of(contents, after))
}

test "a move that's refused changes nothing" (contents: Contents, regions: [Region; 3], town: Town) {
  var table = table_of(contents, regions)
  expect move_town(edit table, town.name, []) fails :wrong_path_size(_)
  expect move_town(edit table, town.name, ["north", "england"]) fails :wrong_path_size(_)
  expect move_town(edit table, "ely", ["north"]) fails :unknown_name(_)
  expect_alike(table, table_of(contents, regions))
}
END

cp "$package/package.stet" .
stet add "$package" local/widen
stet test
stet prove move_town
