import ./sources { Source }
import ./wording { references }

test "an editor's book and an author's never shorten to the same words" {
  list = [
    Source { editors: "Ann Hill", title: "Revolution: Essays", date: "1999" },
    Source { authors: "Christopher Hill", title: "Revolution: A Study", date: "1940" },
  ]
  expect references("[<a1>][<b2>][<a3>][<b4>]", list)[2..4]
    == ["3. Hill, Revolution: Essays (1999), 3.", "4. Hill, Revolution: A Study (1940), 4."]
}
