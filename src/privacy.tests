// The compiler lets any export in quotes.stet read quotes by calling one that main.stet lists. So
// these tests read privacy.stet, to see that it leaves none of them out.
import server/scenarios
import ./main { play }

const proofs: Str = embed "privacy.stet"

// The lines of a function in `source`, without their comments.
fn code_of(source: Str, name: Str) -> Text {
  code = source.lines().map(line => Text(line.cut_text("//").0)).join("\n")
  Text((code.cut_text("fn {name}(").1 else "").cut_text("\n}").0)
}

// A mutation has to be made by `send`, and a query has to be compared on two servers.
fn covers(source: Str, name: Str) -> Bool {
  code_of(source, "send").contains("quotes.{name}(user, edit db")
    or ["claim result", "quotes.{name}(user, db", "quotes.{name}(user, other"].all(
      it => code_of(source, "{name}_tells_nothing").contains(it)
    )
}

// The server lists them, so it doesn't matter how one is written, or in which part of the module.
fn exports_of(module: Str) -> List<Text> {
  scenarios.served_routes()
    .filter_map(((_, path)) => path.strip_prefix("/_calls/{module}/").map(it => Text(it)))
}

test "privacy.stet covers each export in quotes.stet" with scenarios {
  play(() => {
    exports = exports_of("quotes")
    expect exports.has("list") and exports.has("start")
    expect exports.filter(name => not covers(proofs, name)) == []

    // package.stet lets these call quotes.stet too.
    expect ["main", "privacy", "routes"].all(module => exports_of(module).is_empty())
  })
}

test "an export isn't covered by a comment, a longer name or a call outside the proofs" {
  expect not covers(proofs, each("leak", "set", "lis"))
  expect not covers(proofs.replace(":delete(id, seen) =>", "// :delete(id, seen) =>"), "delete")
  expect not covers(proofs.replace("quotes.one(user, other", "quotes.one(user, db"), "one")
  expect not covers("{proofs}\nfn other() \{\n  quotes.leak(user, edit db)\n}", "leak")
}
