fn placements_in(rows: Str) -> List<Placement> {
  parse_placements("Placement,Wide,Headline,Description,Small print\n{rows}")
}

test "each row of the limits is a placement" {
  expect placements_in("Search,2,30,90,60\nbanner,1,20,45,0") == [
    Placement { name: "Search", wide: 2, headline: 30, description: 90, small_print: 60 },
    Placement { name: "banner", wide: 1, headline: 20, description: 45, small_print: 0 },
  ]
}

test "a limit is never guessed" {
  limit = each("", "-1", "9.5", "ninety", "99999999999999999999")
  expect placements_in("search,2,30,{limit},60") fails Mistake {
    line: 2,
    message: "the description limit must be a whole number, 0 or more",
  }

  expect placements_in("search,{each("", "0", "3")},30,90,60") fails Mistake {
    line: 2,
    message: "a wide character must count as 1 or 2",
  }
}

test "a placement needs a name" {
  expect placements_in(" ,2,30,90,60") fails Mistake { line: 2, message: "the placement is blank" }
}

test "a placement has one set of limits" {
  expect placements_in("search,2,30,90,60\nSearch,1,1,1,1") fails Mistake {
    line: 3,
    message: "there's already a placement named \"Search\"",
  }
}

test "each row of the data is a listing, even with a blank cell" {
  client = parse_client_data("Product,Town,Price,\nSofas,Ely,£5,\nBeds,Diss,,")
  expect client.columns == ["product", "town", "price"]
  expect client.listings.map(listing => "{listing.line} {listing.town} {listing.product}")
    == ["2 Ely Sofas", "3 Diss Beds"]
  expect client.listings[0].cells.get("price") == :value("£5")
  expect client.listings[1].cells.get("price") == :unusable(:blank)
}

test "a listing needs a real town and product" {
  expect parse_client_data("town,product\n,Sofas") fails Mistake {
    line: 2,
    message: "the town is blank",
  }

  expect parse_client_data("town,product\nEly,\{product}") fails Mistake {
    line: 2,
    message: "the product contains a brace",
  }
}

table Entry | typed: Str  | value: Str? {
  plain     | "£5"        | "£5"
  padded    | "\u{a0}£5 " | "£5"
  spaced    | "31  March" | "31  March"
  commas    | "1,099,000" | "1,099,000"
  semicolon | "a;b;c;d"   | "a;b;c;d"
  quote     | `55" TV`    | `55" TV`
  zeros     | "007.50"    | "007.50"
  blank     | ""          | none
  error     | " #REF!"    | none
  two_lines | "a\nb"      | none
}

test "each cell is read as written, under its own column" (rows: List<[Entry; 3]>) {
  if rows.is_empty() { return }
  s = each(",", ";", "\t")
  var text = "A{s}Product{s}B{s}Town{s}C\r\n"
  for at, row in rows {
    quoted = row.map(entry => `"` + entry.typed.replace(`"`, `""`) + `"`)
    text.add("{quoted[0]}{s}p{at}{s}{quoted[1]}{s}t{at}{s}{quoted[2]}\r\n")
  }

  listings = parse_client_data(text).listings
  expect listings.size == rows.size
  var line = 2
  for at, listing in listings {
    expect listing.line == line and listing.town == "t{at}" and listing.product == "p{at}"
    line += 1 + rows[at].count(entry => entry == :two_lines)
    for i, column in ["a", "b", "c"] {
      cell = listing.cells.get(column) else panic("every column has a cell")
      if rows[at][i].value is some(value) {
        expect cell == :value(value)
      } else {
        expect cell is :unusable(_)
      }
    }
  }
}

test "a second table's header isn't taken for a town and a product" {
  north = "town,product,price\nEly,Sofas,£5\n"
  expect parse_client_data("{north}{north}") fails Mistake {
    line: 3,
    message: "this row is another header. Keep only the first",
  }
}

// Another export of the client's data.
table Export | header: Str                  | row: Str {
  same       | "town,product,price"         | "Diss,Beds,£9"
  marked     | "\u{feff}town,product,price" | "Diss,Beds,£9"
  capitals   | " Town ,PRODUCT,Price"       | "Diss,Beds,£9"
  renamed    | "town,product,cost"          | "Diss,Beds,£9"
  swapped    | "product,town,price"         | "Beds,Diss,£9"
  rotated    | "price,town,product"         | "£9,Diss,Beds"
  both       | "cost,town,product"          | "£9,Diss,Beds"
  wider      | "town,product,price,size"    | "Diss,Beds,£9,L"
}

test "joined tables are refused where the second one starts" {
  (first, second, between) = (each(Export.all), each(Export.all), each("", "\n"))
  above = "{first.header}\n{first.row}\n{between}"
  expect parse_client_data("{above}{second.header}\n{second.row}") fails mistake
    and mistake.line == above.count("\n") + 1
}

test "a row isn't a header just because it uses a header's words" {
  row = each("Town,Beds,£5,x", "Ely,Product,price,x", "Ely,Beds,Town,Product")
  expect parse_client_data("town,product,price,note\n{row}").listings.size == 1
}
