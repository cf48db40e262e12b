import ../rules/edition { latest_edition }
import ./listener { belief_in, forecasts, gist, gist_of }

test "every dissent differs from what the reader said, and has a counsel only if it needs one" {
  beliefs = forecasts().map(belief_in)
  for reader in beliefs {
    resolved = gist(reader_says(reader))
    for neighbor in beliefs.filter(each => gist_of(each.source.meaning) != resolved) {
      heard = gist(dissenter_says(neighbor, reader, latest_edition))
      expect heard.contradicts(resolved) and not heard.contradicts(gist_of(neighbor.source.meaning))
      expect (heard.counsel is not none) == (heard.weather == resolved.weather)
    }
  }
}
