fn placements_in(rows: Str) -> List<Placement> {
  parse_placements("Placement,Wide,Headline,Description,Small print\n{rows}")
}

test "each row of the limits is a placement" {
  expect placements_in("Search,2,30,90,60\nbanner,1,20,45,0") == [
    Placement { name: "Search", wide: 2, headline: 30, description: 90, small_print: 60 },
    Placement { name: "banner", wide: 1, headline: 20, description: 45, small_print: 0 },
  ]
}

test "a limit is never guessed" {
  limit = each("", "-1", "9.5", "ninety", "99999999999999999999")
  expect placements_in("search,2,30,{limit},60") fails Mistake {
    line: 2,
    message: "the description limit must be a whole number, 0 or more",
  }

  expect placements_in("search,{each("", "0", "3")},30,90,60") fails Mistake {
    line: 2,
    message: "a wide character must count as 1 or 2",
  }
}

test "a placement needs a name" {
  expect placements_in(" ,2,30,90,60") fails Mistake { line: 2, message: "the placement is blank" }
}

test "a placement has one set of limits" {
  expect placements_in("search,2,30,90,60\nSearch,1,1,1,1") fails Mistake {
    line: 3,
    message: "there's already a placement named \"Search\"",
  }
}

test "each row of the data is a listing, even with a blank cell" {
  client = parse_client_data("Product,Town,Price,\nSofas,Ely,£5,\nBeds,Diss,,")
  expect client.columns == ["product", "town", "price"]
  expect client.listings.map(listing => "{listing.line} {listing.town} {listing.product}")
    == ["2 Ely Sofas", "3 Diss Beds"]
  expect client.listings[0].cells.get("price") == :value("£5")
  expect client.listings[1].cells.get("price") == :unusable(:blank)
}

test "a listing needs a real town and product" {
  expect parse_client_data("town,product\n,Sofas") fails Mistake {
    line: 2,
    message: "the town is blank",
  }

  expect parse_client_data("town,product\nEly,\{product}") fails Mistake {
    line: 2,
    message: "the product contains a brace",
  }
}
